# Notes

## Open questions
The brief leaves these open. Each says what the app does today.

- **What is "an earlier decision" when one is restated?** Any decision that's in the log by then, even one with a higher number. Otherwise nobody could move a decision onto the replacement for one that was withdrawn.
- **Is a withdrawn decision also shaken, if its own grounds fall?** It's shown and counted only as withdrawn, since there's nothing left to do about it.
- **Can a fallen assumption come back?** Yes. The architect may rule that it holds after all, and both rulings stay on record.
- **Is there just one architect?** There's one at first, who may appoint others, so that the job can be covered or handed on.
- **What if an author leaves?** Once an architect has disabled their account, anyone may take over one of their decisions, and is then its author. Its wordings keep the names of those who wrote them. So an architect can take any decision, by disabling its author for a moment, and it doesn't go back when they return. The alternative is to hand it back then.
- **Should people choose their own names?** They do, but not one that looks like another's. So Bo can't be "Ann", though he can be "Ann L", spell "ANN" wholly in an unusual alphabet such as Lisu, or take "Ann" or "The architect" once it's been given up. Only having architects set all names would stop that.
- **Should there be a limit on how much one person writes?** There's none, and nothing can be removed. So someone on the team with a script could fill the server's memory, or add entries until every screen is slow. A daily quota would stop that, but could also refuse a real import.
- **Should a restatement shake what rests on it?** It doesn't, by the brief's rule, even if it now says the opposite. The decisions that rest directly on it only get a mark on their own screens. The alternative is to list those under Review too.
- **Who is "anyone"?** Anyone on the team. A design log is confidential, so people join by invitation.

## Rules that always hold
Who may see and do what:
- A visitor sees nothing of the log, and changes nothing in it.
- An engineer reads the whole log, records assumptions and decisions, and challenges assumptions.
- An architect does all that, rules on assumptions, and manages accounts. Only architects see email addresses.

The log:
1. A decision is shaken exactly when some chain of its grounds reaches a fallen assumption or a withdrawn decision.
2. Only an architect can declare an assumption false, or rule that it holds.
3. A restated decision keeps its earlier wordings and their grounds, and everyone on the team can read them.
4. Nothing that's been written is ever edited or removed.
5. Nobody writes in someone else's name, or takes a name that looks like another's.
6. Only its author can restate or withdraw a decision, and it stays theirs until their account is disabled.
7. A withdrawn decision stays withdrawn, and isn't restated.
8. A decision rests only on things that are in the log, and never on itself, even through others.
9. Every decision has a wording. Its wordings are numbered from 1 with no gap, and so are an assumption's challenges and rulings.

## Other rules
- A decision has from 1 to 50 grounds. A title has up to 200 characters, reasoning or background 10,000, and a note 2,000.
- A challenge, a ruling, a restatement and a withdrawal each need a note that says why.
- A new wording can't rest directly on a fallen assumption or a withdrawn decision. It can rest on a shaken decision, and is then shaken too.
- A decision can be restated or withdrawn whether or not it's shaken. A restatement has to change its words or its grounds, and a title's spacing doesn't count.
- Only a decision's latest grounds count. So restating one also steadies those that were shaken only through it.
- A shaken decision shows the shortest chain from each of its grounds to each thing that has given way beneath that. A chain stops at a withdrawn decision, even if something under it has fallen.
- An assumption can't be reworded, and no two have the same title, ignoring case, spacing and invisible characters.
- A challenge shakes nothing, and a fallen assumption can't be challenged.
- An architect can rule without a challenge, even on their own assumption. A ruling answers every open challenge, and is refused if one came that their screen hadn't shown. They're warned if some are on other pages.
- A withdrawal is refused if the wording, or the number of decisions that rest on it, has changed since it was shown.
- People can change their names, and the log shows the current one on all that they've written.
- Names look alike if they differ only in case, spacing, punctuation, invisible characters or letters that are drawn alike, such as I and l. Accents count. Someone who has left, or has only been invited, still holds their name.
- A name needs a letter or a digit, and can't reverse its own direction. A word of it can't mix alphabets, or letters with symbols such as emoji. Chinese, Japanese and Korean count as one alphabet.
- People who shared a name before that was refused are shown as "Ann (1 of 2 with this name)". An architect that the settings add is "The architect", with a number if that's taken.
- A decision's chains and wordings, and an assumption's challenges and rulings, come 10 to a page. A history opens at its latest.
- The Review screen shows up to 20 entries in each list, the latest 20 challenges to each assumption and 3 reasons for each decision, and links to the rest. The map draws up to 200 entries at once.
- Only Escape or its own buttons close a dialog, and that discards what was typed in it.
