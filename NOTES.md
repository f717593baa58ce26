# Notes

## Open questions
There are none.

## Rules that always hold
Who may see and do what:
- A visitor sees nothing of the log, and changes nothing in it.
- An engineer reads the whole log, records assumptions and decisions, and challenges assumptions.
- An architect does all that, rules on assumptions, and manages accounts. Only architects see email addresses.

The log:
1. A decision is shaken exactly when some chain of its grounds reaches a fallen assumption or a withdrawn decision.
2. Only an architect can declare an assumption false, or rule that it holds.
3. A restated decision keeps its earlier wordings and their grounds, and everyone on the team can read them.
4. Nothing that's been written is ever edited or removed.
5. Nobody writes in someone else's name, or takes a name that looks like another's.
6. Only its author can restate, withdraw or confirm a decision, and it stays theirs until their account is disabled.
7. A withdrawn decision stays withdrawn, and isn't restated.
8. A decision rests only on things that are in the log, and never on itself, even through others.
9. Every decision has a wording. Its wordings are numbered from 1 with no gap, and so are its confirmations, and an assumption's challenges and rulings.
10. A decision is *to recheck* exactly when it stands, and a decision among its latest grounds has been restated since it was last recorded, restated or confirmed. "Since" goes by the order of saving, whatever the clock says. Its author is then never told that nothing's waiting.
11. A decision is confirmed only while it's to recheck, and never against a wording that its author wasn't shown.
12. A confirmation isn't a wording. It never changes what's shaken, and gives nobody else anything to recheck.
13. Of the decisions that are chosen to be confirmed together, either all are confirmed or none is. One that wasn't chosen is left as it was.
14. Nobody records or restates a decision without first being told of a ground that was restated since they began.
15. A log gains no assumption whose title counts as the same as another's.

The page:

16. Only Escape or its own buttons close a dialog, short of leaving its screen by the browser.

## Other rules
- "Anyone" is anyone on the team, and people join by invitation. There's one architect at first, who may appoint others.
- Once an author's account is disabled, anyone may take over one of their decisions, with its recheck. It doesn't go back if they return. Its wordings and confirmations keep the names of those who wrote them.
- "Disable" asks no question. The decisions to recheck of someone who has left are marked and in the team's figure, but in nobody's count or list until they're taken over.
- There's no quota on how much one person writes.
- A decision has from 1 to 50 grounds. A title has up to 200 characters, reasoning or background 10,000, and a note 2,000.
- A challenge, a ruling, a restatement, a confirmation and a withdrawal each need a note that says why.
- A new wording can't rest directly on a fallen assumption or a withdrawn decision. It can rest on a shaken decision, and is then shaken too.
- A restatement can rest on any decision that's in the log by then, even one with a higher number.
- In "Find a ground", a whole number such as "D2" or "a1" offers that entry first, if it can be a ground, and then the titles that contain the text. It offers none just because its number begins so. Any other text is looked for in numbers and titles alike.
- A withdrawn decision is shown and counted only as withdrawn, even if its own grounds fall.
- A decision can be restated or withdrawn whether or not it's shaken. A restatement has to change its words or its grounds, and the amount of space between a title's words doesn't count. A missing space does.
- Only a decision's latest grounds count. So restating one also steadies those that were shaken only through it.
- A shaken decision shows the shortest chain from each of its grounds to each thing that has given way beneath that. A chain stops at a withdrawn decision, even if something under it has fallen.
- A restatement shakes nothing. Any restatement is a change to recheck, even one that brings back older words, but only for the decisions that rest directly on it.
- A decision to recheck still stands, is counted as standing and can be built on. It's marked on its screen, on the map and in the list of decisions, which can be filtered by the mark.
- Review lists a person's decisions to recheck, lowest number first, and has a figure for the whole team's. Each adds one to its author's count.
- For each changed ground, a decision's screen compares the wording that was last relied on with the current one, counts the restatements since, and says who made the latest, when and why. It does so for a shaken or withdrawn decision too, though neither is to recheck.
- The restate form shows the changed grounds, and the reasons that the decision is shaken.
- Recording or restating is refused if a ticked ground, or a present one that's being unticked, was restated after the form was begun. The form keeps all that was typed and ticked, names those grounds, and can be sent again. That covers only the wordings that it named, so ticking another such ground, or a further restatement, stops it again.
- A draft that comes back, by a link, Back, a reload or "Continue here", was begun when its form was first opened. It keeps its note, and what its author has been told. Cancel or Discard ends it, and a form in which nothing was entered leaves none.
- A draft that an earlier build kept, or a direct request that doesn't say when it was begun, counts as begun before every restatement.
- "Still right" opens a form that shows all the changed grounds, and one confirmation covers them all. It's refused, keeping the note, if the decision or a ground has had a new wording since the form was opened. The form then shows that, and it can be sent again.
- Under "Also confirm", that form lists the author's other decisions that are to recheck and share a changed ground with this one. The ground has to have changed for both. It lists up to 20, lowest number first, and says how many more there are. With none, there's no "Also confirm".
- Each is unticked at first, and one control ticks all that are listed. Sending the form gives this decision and each ticked one a confirmation of its own, with the same note, just as if it were made singly.
- Ticking a decision shows those of its changed grounds that the form didn't show yet, as rule 11 needs, and the form can't be sent until they've come.
- The form is refused if a ticked decision is no longer to recheck, and then names it and unticks it. It's also refused if a ticked decision, or one of its grounds, has had a new wording since the tick. Any refusal keeps the note and the remaining ticks.
- Leaving that form, or reloading it, loses its ticks.
- A ticked decision stays in view if it drops off the list, as when lower numbers push it past the first 20.
- The whole team can read a decision's confirmations, also after it's restated or withdrawn: who, when, the note, and which wording of each changed ground was accepted.
- Wordings from before there were rechecks have only the clock to order them, and a tie isn't a change. They all come before whatever has been saved since.
- In such an old log, a ground that only looked restated, because the clock had been set back, gives nothing to recheck.
- An assumption can't be reworded. Two assumptions' titles count as the same if they differ only in case, invisible characters, spaces (also missing ones), straight or curly apostrophes and quotation marks, or full stops at the end, such as "." or "。". Other punctuation counts, so ' isn't ", and "…" isn't a full stop.
- A new title, of an assumption or a decision, needs a visible letter or digit, and can hold no control character except white space. Emoji alone won't do.
- Titles and copies that were saved before those rules stay. A restatement may keep its decision's title exactly as it is, since that isn't a new one.
- A challenge shakes nothing, and a fallen assumption can't be challenged.
- An architect may rule that a fallen assumption holds after all, and both rulings stay on record.
- An architect can rule without a challenge, even on their own assumption. A ruling answers every open challenge, and is refused if one came that their screen hadn't shown. They're warned if some are on other pages.
- A withdrawal is refused if the wording, or the number of decisions that rest on it, has changed since it was shown.
- People choose and change their own names, and the log shows the current one on all that they've written. Bo can't be "Ann", though he can be "Ann L", spell "ANN" wholly in an unusual alphabet such as Lisu, or take a name that's been given up.
- Names look alike if they differ only in case, spacing, punctuation, invisible characters or letters that are drawn alike, such as I and l. Accents count. Someone who has left, or has only been invited, still holds their name.
- A name needs a letter or a digit, and can't reverse its own direction. A word of it can't mix alphabets, or letters with symbols such as emoji. Chinese, Japanese and Korean count as one alphabet.
- People who shared a name before that was refused are shown as "Ann (1 of 2 with this name)". An architect that the settings add is "The architect", with a number if that's taken.
- A decision's chains, wordings and confirmations, and an assumption's challenges and rulings, come 10 to a page. A history opens at its latest.
- The Review screen shows up to 20 entries in each list, the latest 20 challenges to each assumption and 3 reasons or changed grounds for each decision, and links to the rest. The map draws up to 200 entries at once.
- On Review, a chain of more than 10 entries shows its first 5 and its last 5. Between them it says how many are left out, as a link to the decision's screen. Chains are whole there and on the restate form.
- Closing a dialog discards what was typed in it. The Withdraw dialog follows its decision wherever that goes, and sending it is accepted or refused as usual.
