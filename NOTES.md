# Notes

## Open questions
There are none.

## Rules that always hold
Who may see and do what:
- A visitor sees nothing of the log, changes nothing in it, and can't join without an invitation.
- An engineer reads the whole log, records assumptions and decisions, and challenges assumptions.
- An architect does all that, rules on assumptions, and manages accounts. Only architects see email addresses.

The log:
1. A decision is shaken exactly when some chain of its grounds reaches a fallen assumption or a withdrawn decision. Only each decision's latest grounds count.
2. Only an architect can declare an assumption false, or rule that it holds.
3. A restated decision keeps its earlier wordings and their grounds, and everyone on the team can read them.
4. Nothing that's been written is ever edited or removed.
5. Nobody writes in someone else's name, or takes a name that looks like another's. Only an architect sets someone else's name.
6. Only its author can restate, withdraw or confirm a decision, and it stays theirs until their account is disabled.
7. A withdrawn decision stays withdrawn, and isn't restated.
8. A decision rests only on things that are in the log, and never on itself, even through others.
9. Every decision has a wording. Its wordings are numbered from 1 with no gap, and so are its confirmations, and an assumption's challenges and rulings.
10. A decision is *to recheck* exactly when it stands, and a decision among its latest grounds has been restated since it was last recorded, restated or confirmed. "Since" goes by the order of saving, whatever the clock says. Its author is then never told that nothing's waiting.
11. A decision is confirmed only while it's to recheck, and never against a wording that its author wasn't shown.
12. A confirmation isn't a wording. It never changes what's shaken, and gives nobody else anything to recheck.
13. Of the decisions that are chosen to be confirmed together, either all are confirmed or none is. One that wasn't chosen is left as it was.
14. Nobody records or restates a decision without first being told of a ground that was restated since they began.
15. A log gains no assumption whose title counts as the same as another's, and no new title that can't be read.

The page:

16. Only Escape or its own buttons close a dialog, short of leaving its screen by the browser. Closing one discards what was typed in it.

## Other rules

### Limits and titles
- A decision has from 1 to 50 grounds. A title has up to 200 characters, reasoning or background 10,000, and a note 2,000. A challenge, a ruling, a restatement, a confirmation and a withdrawal each need a note.
- A title can be read if it has a visible letter or digit, which an emoji isn't, and no control character except white space. Two assumptions' titles count as the same if they differ only in case, invisible characters, spaces (also missing ones), straight or curly apostrophes and quotation marks, or full stops at the end, such as "." or "。" but not "…". Titles that were saved before rule 15 stay, and a restatement may keep its own exactly as it is.

### Challenges and rulings
- A fallen assumption can't be challenged, but an architect may rule that it holds after all.
- An architect can rule without a challenge, even on their own assumption. A ruling answers every open challenge, and is refused if one came that their screen hadn't shown. They're warned if some are on other pages.

### Recording, restating and withdrawing
- A new wording can rest on any decision that's in force, even one with a higher number or one that's shaken. It can't rest directly on a fallen assumption or a withdrawn decision.
- A decision can be restated or withdrawn whether or not it's shaken. A restatement has to change its words or its grounds. The amount of space between a title's words doesn't count, but a missing space does.
- In "Find a ground", a whole number such as "D2" or "a1" offers that entry first, if it can be a ground, and then the titles that contain the text, but no entry just because its number begins so. Any other text is looked for in numbers and titles alike.
- Rule 14 covers the ticked grounds, and any present one that's being unticked. The refusal names those that were restated and keeps all that was typed and ticked, so the form can be sent again. A further restatement, or ticking another such ground, stops it again.
- A draft was begun when its form was first opened. It keeps that, its note and what its author has been told when it comes back by a link, Back, a reload or "Continue here". Cancel or Discard ends it, and a form in which nothing was entered leaves none. A draft from an earlier build, or a direct request, that doesn't say when it was begun counts as begun before every restatement.
- The Withdraw dialog follows its decision wherever that goes. A withdrawal is refused if the wording, or the number of decisions that rest on it, has changed since it was shown. A withdrawn decision is shown and counted only as withdrawn, even if its own grounds fall.

### Rechecks and confirmations
- Any restatement is a change to recheck, even one that brings back older words. A decision to recheck is counted as standing and can be built on. It's marked on its screen, on the map and in the list of decisions, which can be filtered by the mark.
- For each changed ground, a decision's screen and its forms compare the wording that was last relied on with the current one, count the restatements since, and say who made the latest, when and why. They do so for a shaken decision too, and its screen does for a withdrawn one.
- One confirmation covers all of a decision's changed grounds. The whole team can read it, also after a restatement or a withdrawal: who, when, the note, and which wording of each ground was accepted.
- "Also confirm" appears on the "Still right" form if its author has other decisions to recheck for which one of the same grounds has changed. It lists the lowest 20, unticked, with one control that ticks them all, and says how many more there are. Each that's ticked gets a confirmation of its own with the same note. A tick shows any further changes that it would accept, and the form waits for those. It stays in view if its decision drops off the list, and lasts until the form is left or reloaded.
- That form is refused if its decision, a ticked one or a ground of theirs has had a new wording since it was opened or ticked, and then shows that wording. It's also refused if a ticked decision is no longer to recheck, and then names and unticks it. A refusal keeps the note and the other ticks, so it can be sent again.
- Wordings from before there were rechecks come before all that's been saved since. Only the clock orders them, so a tie isn't a change, and nor is a ground that only looked restated because the clock had been set back.

### Screens
- A shaken decision's screen and its restate form show the shortest chain from each of its grounds to each thing that has given way beneath that. A chain stops at a withdrawn decision. On Review, a chain of more than 10 entries shows its first 5 and its last 5. It says between them how many are left out, as a link to the whole chain on the decision's screen.
- Review shows up to 20 entries in each list, the latest 20 challenges to each assumption and 3 reasons or changed grounds for each decision, and links to the rest. It lists a person's decisions to recheck with the lowest number first, adds each to their count, and has a figure for the whole team's.
- A decision's chains, wordings and confirmations, and an assumption's challenges and rulings, come 10 to a page, and a history opens at its latest. The map draws up to 200 entries at once, and a form offers up to 100 grounds at once.

### People
- Once an author's account is disabled, anyone may take over one of their decisions, with its recheck. Until then the recheck is marked and in the team's figure, but in nobody's count or list. The decision doesn't go back if they return, and its wordings and confirmations keep the names of those who wrote them.
- People choose and change their own names, and the log shows the current one on all that they've written. A name needs a letter or a digit, and can't reverse its own direction. A word of it can't mix alphabets, or letters with symbols such as emoji. Chinese, Japanese and Korean count as one alphabet.
- Names look alike if they differ only in case, spacing, punctuation, invisible characters or letters that are drawn alike, such as I and l. Accents count. Someone who has left, or has only been invited, still holds their name, but one that's been given up is free. People who shared a name before rule 5 are shown as "Ann (1 of 2 with this name)", and an architect that the settings add is "The architect", with a number if that's taken.
