# What We Assumed

A team's log of design decisions, each tied to the assumptions and earlier decisions that it rests on. Anyone can challenge an assumption, and the architect rules on it. When one falls, every decision built on it is *shaken*: its author sees the chain of reasons, and restates or withdraws it. A map shows what rests on what. [NOTES.md](NOTES.md) has the rules.

## Starting it

    stet build
    ADMIN_EMAIL=you@example.com ADMIN_PASSWORD=… SMTP=log tmp/main

Open http://127.0.0.1:8080 and sign in. You're the architect, so give your name under Account, and invite your engineers under People. With SMTP=log, the server prints each invitation instead of mailing it. It also starts with no settings, but nobody can sign in until there's an architect. Architects can appoint others, and can demote or disable each other.

To work on it, use `stet run --watch`, `stet prove` and `stet test --scripts`. Those need Node 22.15 or later, Chromium and Python 3.9 or later.

## What's proved
No mutation can break these, and each is also checked as a change is saved (src/rules.stet):
- Only an architect rules on an assumption.
- No assumption, challenge, ruling, wording or withdrawal is ever edited or removed, and each is saved under the account that wrote it.
- Only its author restates or withdraws a decision, and it stays theirs until an architect marks them as having left.
- A withdrawn decision isn't restated.

These are proved of the functions that decide them. Reading the saved rows for the first two, and showing the answers, is only tested.
- A decision that hasn't been withdrawn is marked as shaken exactly when some chain of its grounds reaches a fallen assumption or a withdrawn decision. None is marked as standing while one of its grounds is fallen, withdrawn or shaken (src/shaking.stet).
- An assumption has fallen exactly when its latest ruling says so, whatever the challenges (src/log.stet).
- The check of who may restate or withdraw a decision always passes its author, until it's withdrawn (src/access.stet).

## What's only tested
- That a decision rests on real entries, and never on itself. This is also checked at every save.
- The chains of reasons and what's built on each entry, by hand and against a plain model.
- That the team can read earlier wordings, that visitors and disabled accounts see nothing, and that only architects see email addresses.
- Screens that are out of date, people acting at once, lost replies, crashes and restarts.
- The page, including its figures, lists and map.

Queries work from the whole log, which suits a team's thousands of entries and not millions. test/large_log.py tries 1,700.

## Finding your way
Start at src/records.stet for what's saved, and src/shaking.stet for the central rule. src/routes.stet lists the files that the page calls, and site/src/app.stet lists the screens.

The page uses Stet's look, data table, tree view, diff view, zoomable, combobox, dialogs, tabs, menus and toasts. It leaves these parts that might have fitted:
- MultiSelect, since its choices are hidden until it's opened. Grounds are ticked in the same widget's always-open list, where an author can read through them.
- The tree view for a chain of reasons, since that has no branches, and reads as a sentence.
- Panes, tooltips and shortcuts, since no screen has anything to resize, or enough commands to need keys.

## Putting it online
Stet's pages are experimental, and `stet doc KNOWN.pages` lists their known bugs.

For a hosting service, run `stet release --verify --target x86_64-linux-gnu` and then `stet deploy docker`, which adds a Dockerfile and out/backup. Ship everything in out/, and give it these settings. `stet doc DEPLOY BACKUPS` has the rest.
- HOST=0.0.0.0 serves other machines, and PORT is 8080 by default. HOSTS lists the names that people call it by, separated by commas, such as notes.example.com or a router's nas.lan or nas.fritz.box. The server refuses any other, apart from an address or a local name such as localhost.
- STET_BEHIND_PROXY=https says that a proxy in front of it handles TLS. With no proxy, as on a local network, set it to `none`. Passwords and cookies then travel unencrypted.
- DATA is the folder that it saves in, which has to be on a disk that lasts. After the first start, set DATA_THERE=1, so that it won't start empty if that disk is missing. Back it up with `out/backup --from FOLDER --to NEW_FOLDER`, and never with cp.
- ADMIN_EMAIL and ADMIN_PASSWORD add the first architect. Use an address that's yours, since its mail can reset the password. If no architect can sign in, a new address adds another.
- SMTP is the mail relay's HOST:PORT, and SMTP_LOGIN is user:password@HOST if it needs a login. MAIL_FROM is the sender's address, and SITE_URL is where a mail's links lead.
