# Notes

## Open questions
The brief leaves these open. Each says what the app does today.

- **What is "an earlier decision" when one is restated?** Any decision that's in the log by then, even one with a higher number. Otherwise nobody could move a decision onto the replacement for one that was withdrawn.
- **Is a withdrawn decision also shaken, if its own grounds fall?** It's shown and counted only as withdrawn, since there's nothing left to do about it.
- **Can a fallen assumption come back?** Yes. The architect may rule that it holds after all, and both rulings stay on record.
- **Is there just one architect?** There's one at first, who may appoint others, so that the job can be covered or handed on.
- **What if an author leaves?** Once an architect has disabled their account, anyone may take over one of their decisions, and is then its author. Its wordings keep the names of those who wrote them.
- **Who is "anyone"?** Anyone on the team. A design log is confidential, so people join by invitation.

## Rules that always hold
Who may see and do what:
- A visitor sees nothing of the log, and changes nothing in it.
- An engineer reads the whole log, records assumptions and decisions, and challenges assumptions.
- An architect does all that, rules on assumptions, and manages accounts. Only architects see email addresses.

The log:
1. A decision is shaken exactly when some chain of its grounds reaches a fallen assumption or a withdrawn decision.
2. Only an architect can declare an assumption false, or rule that it holds.
3. A restated decision keeps its earlier wordings and their grounds, and everyone on the team can read them.
4. Nothing that's been written is ever edited or removed.
5. Nobody writes in someone else's name.
6. Only its author can restate or withdraw a decision, and it stays theirs until their account is disabled.
7. A withdrawn decision stays withdrawn, and isn't restated.
8. A decision rests only on things that are in the log, and never on itself, even through others.

## Other rules
