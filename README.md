# What We Assumed

This is a web app in which a team writes down its design decisions, along with what each one rests on. Suppose that you keep a single stock count because you have only one warehouse. When a second warehouse opens, the app shows you that this decision needs another look, and so does every decision that was built on it.

## Trying it
Build the server, and start it with an address and a password for the first account:

    stet build
    ADMIN_EMAIL=you@example.com ADMIN_PASSWORD=a-long-password SMTP=log tmp/main

Open http://127.0.0.1:8080, and sign in as you@example.com with the password a-long-password. You're the *architect*, who rules on whether assumptions are true. The log is saved in the folder data/, and starts empty.

1. **Record an assumption.** Under Assumptions, press "Record an assumption". Type "We have one warehouse", and press "Record it". It's numbered A1.
2. **Record a decision that rests on it.** Under Decisions, press "Record a decision". Type "Keep one stock count", tick A1, and press "Record the decision". It's numbered D1, and A1 is its *ground*.
3. **Build on that decision.** In the same way, record "Reserve stock at checkout", and tick D1. It's numbered D2.
4. **Rule that the assumption is false.** Under Assumptions, open A1. Type "Lyon opens in May" as your reason, and press "It's false". A1 has now *fallen*.
5. **See what that shakes.** Review now lists D1 and D2 as *shaken*, each with its chain of reasons. D2's says that it rests on D1, which rests on A1, and quotes your ruling.
6. **Restate the shaken decision.** On D1's card, press "Restate", and change the decision to "Keep a count for each warehouse". Untick A1. Press "Add an assumption", and record "Each site counts its own stock", which ticks it. Say why you're restating the decision, and press "Restate it". D1 *stands* again, and its screen still shows its earlier *wording*.
7. **Recheck what was built on it.** D2 is no longer shaken, but its ground has been reworded. So Review lists it as *to recheck*, with both of D1's wordings. Press "Still right", say why, and press "Confirm it". Nothing is waiting for you now.

An author can also *withdraw* a decision, which shakes whatever was built on it, and can confirm several decisions with one note. The Map shows what rests on what.

To bring in your team, give your own name under Account, and invite them under People. That's the only way to join. With SMTP=log, the server prints each invitation's link instead of mailing it. Anyone on the team can *challenge* an assumption with a note, which shakes nothing, but asks an architect to rule on it. Architects can appoint others, and can demote or disable each other.

[NOTES.md](NOTES.md) has the exact rules and limits.

## What's proved
The proofs cover the server, up to the answers that it sends, and none of them covers the page. They take Stet's word for its store and for who's signed in, and they're about requests that end without a panic and don't run out of memory.

**No request can break these rules.** The server also checks each change against them as it's saved (src/rules.stet).
- Only an architect rules on an assumption.
- No assumption, challenge, ruling, wording, confirmation or withdrawal is ever edited or removed.
- Each of those is saved under the account that wrote it. Nobody takes a name that the app finds to look like another's, and only an architect sets someone else's name.
- Only its author restates, confirms or withdraws a decision, and it stays theirs until an architect marks them as having left. A withdrawn decision isn't restated.
- A decision rests only on what's in the log, and never on itself, even through others. Every decision has a wording, and no history has a gap. Each new wording or confirmation counts as later than all those that were saved before it.
- No assumption is added whose title the app finds to be the same as another's, and every new title passes the app's check that it can be read.

The rules about grounds, gaps and order are proved for a log that began empty and has kept them since, and the next two lists take them for granted. If another build saved the log, the server checks at its start that every decision has a wording and that there are no gaps. It doesn't check the grounds or the order.

**The list of decisions, and each decision's screen, are sent the truth about the saved log** (src/meaning.stet).
- The list leaves no decision out, and a decision is shown as withdrawn exactly when it is.
- Any other decision is shown as shaken exactly when some chain of its latest grounds reaches a withdrawn decision, or an assumption whose latest ruling is that it's false.
- A decision comes with chains of reasons exactly when it's shaken. Each is a real chain, and there's one from each of its grounds to each such cause that the ground leads to through shaken decisions.
- Anyone who's signed in can read every wording of any decision, in order, and the last is the one that's shown as current.
- A decision is marked to recheck exactly when it stands, and one of its grounds has been restated since it was last recorded, restated or confirmed. It comes with all of its changed grounds and no others, each in its latest words.

**The server accepts and saves what it should** (src/deciding.stet and src/rulings.stet).
- A new decision that's within the limits is recorded, as it was worded, exactly when its title passes the check and its grounds are all in the log, with none fallen, withdrawn or restated without its author's knowing. For when they began and what they've been told, the server takes the page's word.
- A restatement is refused unless its grounds pass the same tests, and its author knows of any change to the grounds that it drops. It becomes the latest wording, with the words, grounds and note that were sent.
- Whatever the clock says, a decision has nothing to recheck just after it's recorded or restated, and a restatement is a change to every decision that rests directly on it.
- A confirmation is accepted only for a decision that's to recheck, and only if it names the latest wording of that decision and of each changed ground. It's saved with its note and those grounds' wordings, and ends the recheck.
- When decisions are confirmed together, either each gains exactly one confirmation or none does. Nothing else in the log changes, and nor does what's shaken or any other recheck.
- A challenge is accepted exactly when its assumption is in the log and hasn't fallen, and never makes it fall. After a ruling, the assumption has fallen exactly when it was ruled false.

Two smaller things are proved too. The check of who may restate or withdraw a decision always passes its author, until it's withdrawn. And the count beside Review is never 0 if a decision that the app finds to be yours is shaken or to recheck.

## What's only tested
Everything else is only tested. These are the parts that the proofs above stop short of:
- **Comparing names and titles.** The tests cover which names look alike, which titles are the same, and which can be read. All of that goes by spelling, so an unusual letter may get past it, and the same assumption in other words isn't caught.
- **Accepting and saving the rest.** They check that an assumption, a restatement, a confirmation, a withdrawal or a ruling is accepted whenever it should be, and that the limits are kept. They check that a challenge, a ruling or a withdrawal is saved with its note, and that writing to one entry adds nothing to another.
- **The details of a screen.** They check that each chain is the shortest, comes once and quotes the right note, and which wording of a changed ground was relied on. They also cover Review and its count, "Also confirm", past confirmations, the assumptions' screens, what's built on each entry, and the map.
- **The page.** They check that it shows what the server sent, keeps what's typed and ticked, and keeps each dialog open as the log changes. They check that it tells the server truly when a draft was begun, and what its author has been shown.
- **Accounts.** They check that visitors and disabled accounts see nothing, that nobody joins uninvited, that only architects see email addresses, and that disabling an account marks its owner as having left.
- **Mishaps and upgrades.** They try screens that are out of date, people acting at once, lost replies, crashes and restarts, and logs and drafts that earlier builds saved.
- **Size.** They check that no screen grows with the length of a history or faster than the log, and that Review doesn't grow with the length of a chain.

The broadest test is src/log.tests, which compares the server with a plain model as four people act at random and the clock is set back.

Queries work from the whole log, which suits a team's thousands of entries and not millions. The scripts in test/ try a log of 1,700 entries, a chain of 3,000 decisions, and one form that confirms 1,030 changed grounds. slow/long_histories.py tries 800 MB of text and 2,000 confirmations. It takes about nine minutes, so it's run by hand.

## Working on it
Use `stet run --watch`, `stet prove` and `stet test --scripts`. Those need Node 22.15 or later, Chromium and Python 3.9 or later.

Start at src/records.stet for what's saved, src/meaning.stet for the central rules, and src/shaking.stet and src/changes.stet for how those are worked out. The longer proofs are in src/proofs/. src/routes.stet lists the modules that the page calls, and site/src/app.stet lists the screens. [AGENTS.md](AGENTS.md) has the habits to keep.

The page uses Stet's look, data table and its pagination, tree view, diff view, zoomable, combobox, dialogs, tabs, menus and toasts. It leaves these parts that might have fitted:
- MultiSelect, since its choices are hidden until it's opened. Grounds are ticked in the same widget's always-open list, where an author can read through them.
- The tree view for a chain of reasons, since that has no branches, and reads as a sentence.
- A dialog for "Still right", since that form compares up to 50 grounds, and has to outlast the card that opened it.
- The data table's selection and the combobox for "Also confirm", since that's 20 tick boxes at most, with nothing to sort or search.
- Panes, tooltips and shortcuts, since no screen has anything to resize, or enough commands to need keys.

## Putting it online
Stet's pages are experimental, and `stet doc KNOWN.pages` lists their known bugs.

Back up a log before you upgrade from a build that has no rechecks. That build won't open it again once a wording or a confirmation has been added.

For a hosting service, run `stet release --verify --target x86_64-linux-gnu` and then `stet deploy docker`, which adds a Dockerfile and out/backup. Ship everything in out/, and give it these settings. `stet doc DEPLOY BACKUPS` has the rest.
- HOST=0.0.0.0 serves other machines, and PORT is 8080 by default. HOSTS lists the names that people call it by, separated by commas, such as notes.example.com or a router's nas.lan or nas.fritz.box. The server refuses any other, apart from an address or a local name such as localhost.
- STET_BEHIND_PROXY=https says that a proxy in front of it handles TLS. With no proxy, as on a local network, set it to `none`. Passwords and cookies then travel unencrypted.
- DATA is the folder that it saves in, which has to be on a disk that lasts. After the first start, set DATA_THERE=1, so that it won't start empty if that disk is missing. Back it up with `out/backup --from FOLDER --to NEW_FOLDER`, and never with cp.
- ADMIN_EMAIL and ADMIN_PASSWORD add the first architect, and nobody can sign in until there is one. Use an address that's yours, since its mail can reset the password. If no architect can sign in, a new address adds another.
- SMTP is the mail relay's HOST:PORT, and SMTP_LOGIN is user:password@HOST if it needs a login. MAIL_FROM is the sender's address, and SITE_URL is where a mail's links lead.
