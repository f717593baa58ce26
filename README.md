# What We Assumed

A team's log of design decisions, each tied to the assumptions and earlier decisions that it rests on. Anyone can challenge an assumption, and the architect rules on it. When one falls, every decision built on it is *shaken*: its author sees the chain of reasons, and restates or withdraws it. When a decision is restated, those that rest directly on it are *to recheck*: their authors compare the wordings, and restate, withdraw or confirm them, singly or several with one note. A map shows what rests on what. [NOTES.md](NOTES.md) has the rules.

## Starting it

    stet build
    ADMIN_EMAIL=you@example.com ADMIN_PASSWORD=… SMTP=log tmp/main

Open http://127.0.0.1:8080 and sign in. You're the architect, so give your name under Account, and invite your engineers under People. With SMTP=log, the server prints each invitation instead of mailing it. It also starts with no settings, but nobody can sign in until there's an architect. Architects can appoint others, and can demote or disable each other.

To work on it, use `stet run --watch`, `stet prove` and `stet test --scripts`. Those need Node 22.15 or later, Chromium and Python 3.9 or later.

## What's proved
The proofs take Stet's word for its store and for who's signed in. They're about calls that end without a panic and don't run out of memory, and they stop at the server's answers, so none covers the page.

### What can be saved
No mutation can break these, and each is also checked as a change is saved (src/rules.stet):
- Only an architect rules on an assumption, or sets someone else's name.
- No assumption, challenge, ruling, wording, confirmation or withdrawal is ever edited or removed, and each is saved under the account that wrote it.
- Nobody takes a name that has the same look as another's. Finding the names that look alike is only tested, and goes by a short list of letters, so an unusual character may get past it (src/naming.stet).
- No assumption is added whose title counts as the same as another's. That goes by spelling, so the same thought in other words isn't caught.
- Every new title passes the check that it can be read. That check, and working out which titles count as the same, are only tested (src/titles.stet).
- Only its author restates, confirms or withdraws a decision, and it stays theirs until an architect marks them as having left.
- A withdrawn decision isn't restated.
- Each new wording or confirmation gets a *serial*, its place in the order of saving, that's above all the earlier ones. Confirmations that are saved together share one.
- Every decision has a wording. Its wordings are numbered from 1 with no gap, and so are its confirmations, and an assumption's challenges and rulings.
- A decision rests only on what's in the log, and never on itself, even through others.

The last three are proved of an empty log, and of each change to a log that has kept them. If another build saved the rows, a start checks the wordings and the numbering, but doesn't look for circles, missing grounds or serials that are too high. The next two lists take it that the log keeps those three rules.

### What the team is told
These are proved from the saved rows (src/meaning.stet) to what the server sends for the list of decisions and for one decision (src/decisions.stet):
- A decision that hasn't been withdrawn is shaken exactly when some chain of its grounds reaches a fallen assumption or a withdrawn decision. Only each decision's latest grounds count, and an assumption has fallen exactly when its latest ruling says so. The list leaves no decision out, and one is shown as withdrawn exactly when it is.
- A decision has a chain of reasons exactly when it's shaken. Each chain runs from one of its grounds, through shaken decisions, to something that has given way. None is missed: for each ground, and each thing that it leads to in that way, one of the decision's pages has a chain.
- Anyone who's signed in can read every wording of any decision, in order and a page at a time (src/paging.stet). The last is the one that's given as current.
- A decision is marked to recheck exactly when it stands, and a decision among its latest grounds has been restated since it was last recorded, restated or confirmed. That goes by the order of saving. The clock only orders wordings from before there were rechecks.
- A decision comes with all of its changed grounds and no others, each with its latest words. Finding the wording that was relied on is only tested, and so is fetching the changed grounds of a decision that's ticked under "Also confirm".
- The count beside Review is never 0 for someone whose decision is shaken or to recheck (src/review.stet). Telling which decisions are theirs is only tested, and so is the exact count.

The other screens start from the same proved standings, marks and chains, but what they pick from those is only tested.

### What's accepted
- A decision that's within the limits on text and grounds is recorded, as it was worded, exactly when its title can be read, its grounds are all in the log, none has given way, and none has been restated without its author's knowing (src/deciding.stet).
- A restatement's grounds have to pass those tests too. It becomes the decision's latest wording, with the words, grounds and note that its author sent.
- Whatever the clock says, a decision has no changed ground just after it's recorded or restated, and a restatement is a change to every decision that rests directly on it.
- Recording or restating is refused if a ticked ground, or a present one, has been restated since the form was begun, unless its author has been told of its latest wording. The server takes the page's word for when they began and what they've been told. That the page gets those right, however a draft comes back, is only tested (src/unseen.tests).
- When decisions are confirmed together, either each that was chosen gains exactly one confirmation, or none does. No other decision gains one, and nothing else in the log changes.
- A confirmation is accepted only for a decision that's to recheck, and only if the page names its latest wording and that of each changed ground. That the page names only wordings that it has shown is only tested.
- A confirmation is saved with its note and those grounds' wordings, and ends the recheck. It never changes what's shaken, or whether a decision that wasn't chosen is to recheck.
- A challenge is accepted exactly when its assumption is in the log and hasn't fallen, and never makes it fall. After a ruling, the assumption has fallen exactly when it was ruled false (src/rulings.stet).
- The check of who may restate or withdraw a decision always passes its author, until it's withdrawn (src/access.stet).

Three things about these are only tested:
- That a restatement, confirmation, withdrawal or ruling is accepted whenever it should be.
- That an accepted challenge is saved at all, and that a ruling or a withdrawal is saved with its note.
- That recording, restating, withdrawing, challenging and ruling add nothing to any other entry.

## What's only tested
src/log.tests compares the server with a plain model, as four people record, challenge, rule, restate, confirm one decision or two, withdraw, take over, rename themselves, leave and change roles, and as the clock is set back. Beyond what's proved, that covers:
- Which of those are accepted, and that disabling an account marks its owner as having left.
- That each chain is the shortest, comes once, and quotes the right ruling or withdrawal.
- Which wording of a changed ground was relied on, and that every confirmation can be read back.
- Which decisions are listed under "Also confirm".
- The Review screen and its count, what's built on each entry, which assumptions are under challenge, and the titles and names that are shown.

Other tests cover:
- That visitors and disabled accounts see nothing, and that only architects see email addresses.
- The limits on grounds and on text, and that an assumption is accepted if it's readable and no copy.
- Screens that are out of date, people acting at once, lost replies, crashes and restarts.
- The page, including its figures, lists, earlier wordings and map, and that it keeps what's typed and ticked.
- That each dialog stays open, as the log and people's roles change beneath it (src/dialogs.tests), and that a ground can be found by its number.
- That "Also confirm" stops at 20, shows all that a tick accepts, and names a ticked decision that's no longer to recheck.
- That a log from before there were rechecks opens, with the right ones marked (test/old_log.py), and so does one with copies and unreadable titles (test/old_titles.py).
- That no screen grows with the length of a history, or faster than the log, and that Review doesn't grow with the length of a chain (src/sizes.tests).

Queries work from the whole log, which suits a team's thousands of entries and not millions. test/large_log.py tries 1,700, test/long_chain.py opens Review above a chain of 3,000, and test/many_ticks.py confirms 21 decisions that have 1,030 changed grounds between them. slow/long_histories.py tries 800 MB of wordings, challenges and backgrounds, and 2,000 confirmations. It takes about nine minutes, so the gate doesn't run it.

## Finding your way
Start at src/records.stet for what's saved, src/meaning.stet for the central rules, and src/shaking.stet and src/changes.stet for how those are worked out. The longer inductions are in src/proofs/. src/routes.stet lists the files that the page calls, and site/src/app.stet lists the screens.

The page uses Stet's look, data table and its pagination, tree view, diff view, zoomable, combobox, dialogs, tabs, menus and toasts. It leaves these parts that might have fitted:
- MultiSelect, since its choices are hidden until it's opened. Grounds are ticked in the same widget's always-open list, where an author can read through them.
- The tree view for a chain of reasons, since that has no branches, and reads as a sentence.
- A dialog for "Still right", since that form compares up to 50 grounds, and has to outlast the card that opened it.
- The data table's selection and the combobox for "Also confirm", since that's 20 tick boxes at most, with nothing to sort or search.
- Panes, tooltips and shortcuts, since no screen has anything to resize, or enough commands to need keys.

## Putting it online
Stet's pages are experimental, and `stet doc KNOWN.pages` lists their known bugs.

Back up a log before you upgrade from a build that has no rechecks. That build won't open it again once a wording or a confirmation has been added.

For a hosting service, run `stet release --verify --target x86_64-linux-gnu` and then `stet deploy docker`, which adds a Dockerfile and out/backup. Ship everything in out/, and give it these settings. `stet doc DEPLOY BACKUPS` has the rest.
- HOST=0.0.0.0 serves other machines, and PORT is 8080 by default. HOSTS lists the names that people call it by, separated by commas, such as notes.example.com or a router's nas.lan or nas.fritz.box. The server refuses any other, apart from an address or a local name such as localhost.
- STET_BEHIND_PROXY=https says that a proxy in front of it handles TLS. With no proxy, as on a local network, set it to `none`. Passwords and cookies then travel unencrypted.
- DATA is the folder that it saves in, which has to be on a disk that lasts. After the first start, set DATA_THERE=1, so that it won't start empty if that disk is missing. Back it up with `out/backup --from FOLDER --to NEW_FOLDER`, and never with cp.
- ADMIN_EMAIL and ADMIN_PASSWORD add the first architect. Use an address that's yours, since its mail can reset the password. If no architect can sign in, a new address adds another.
- SMTP is the mail relay's HOST:PORT, and SMTP_LOGIN is user:password@HOST if it needs a login. MAIL_FROM is the sender's address, and SITE_URL is where a mail's links lead.
