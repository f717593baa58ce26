# Reviews

## 2027-01-08, at 16f5962
One small bug. I found no wrong standing, lost entry, panic or way into the log for a stranger.

### What I tried
- **"Also confirm" and the restate form, in the page:** grounds restated before, during and after a send, ticks during a send, a double click, lost replies, going offline, a restart, a second tab, a reload and Back.
- **The built server:** visitors, disabled accounts, repeated invitations, extreme numbers, and odd titles and names. 100 races to close a circle, and 100 between five overlapping confirmations. A kill and a restart, a journal cut short, and two servers on one folder.
- **Size, in Chromium:** with 3,000 decisions, in one chain or with 50 grounds each, the screens that I timed each opened within 1.5 s. On the largest form (21 decisions, 1,030 changed grounds), "Tick all" took 7.5 s and sending took 5 s, and all 21 were confirmed.

### Bugs
**1. On Review, someone else's action closes the Withdraw dialog while its author is typing.**
- *Input:* start from the log in TICKET.md's cases. On Review, Bo presses "Withdraw" on D3, which is to recheck, and types his reason. The architect rules A3 false, so D3 is now shaken.
- *Right answer:* the dialog stays open with his reason in it. NOTES.md says "Only Escape or its own buttons close a dialog", and he may still withdraw D3. The same steps on D3's own screen do leave it open.
- *What it did:* the dialog vanished, and was empty when he opened it again. His reason was only quoted on the page, under "This page has changed, and your text may not have been saved", for him to copy. It also happens the other way round, when a restatement beneath his shaken decision leaves it to recheck.

### For the owner to decide
I saw each of these. None breaks a written rule.
1. **A saved draft gets past the check on restating.** Bo types a new title for D2 and goes to Review. Ann restates D1. Bo presses "Restate" again, gets his draft back, adds a note and sends it. It's saved with no warning, which ends D2's recheck, though he wrote it before her change. The form does show her new wording. A reload does the same, as NOTES.md says, but coming back by the Back button is refused once. Should a draft remember when it was begun?
2. **A newly ticked ground can change unnoticed.** Bo ticks D5, "Ship one parcel", as he records a decision. Ann restates it as "Ship each item apart", and only its title changes on his form. He sends it, and it's saved with nothing to recheck. A restatement that adds D5 does the same, even if Ann's change comes after his press.
3. **Nobody is asked to recheck the decisions of someone who has left.** Disable Bo, and restate the ground of his D2. The team's figure goes up and D2 is marked, but it's in nobody's count and in no list on Review, where a shaken one would be listed.
4. **"Still right" loses its ticks if its author looks at a ground.** Bo ticks all, types his note, follows the form's link to D1 and presses Back. Nothing is ticked, and his note is only quoted. A reload does the same.
5. **"Built on it" has no room for titles in a long chain.** With each decision on the one before, the titles are gone from the 20th on, or the 14th on a phone, and scrolling sideways doesn't bring them back. Their numbers still show.
6. **A name can still pass for another's,** as NOTES.md says. Ann renamed herself "ꓐꓳ", in Lisu letters, while Bo held his name.

## 2027-01-08, at 0920476
A second look, where the first didn't go. One bug, which needs a very deep log. I found no wrong standing, lost entry, panic or way into the log for a stranger.

### What I tried
- **Upgrades:** logs written by the builds of 9e3d8e7 and 1f54690, with namesakes, someone who had left, and a restate form left open. Then a takeover, "Also confirm" and a restart.
- **Mail and accounts:** a small local relay without TLS that refuses, defers or hangs, and a kill with invitations waiting. ADMIN_EMAIL set to an engineer, an invitee and someone disabled. 43 people, a session that ends under a dialog, and two accounts in one browser.
- **The page, in Chromium:** two tabs restating one decision, stale drafts, Cancel and Back, two architects ruling, a demotion while typing, markup in titles and notes, odd names in Review's links, odd addresses, comparisons of wordings, and a phone's width.
- **Size:** maps of up to 200 entries, and slow/long_histories.py, which passes. With 3,000 decisions of up to 50 grounds, up to 2,000 assumptions and 20 of them fallen, Review and Assumptions each opened within 2 s, unless the chains were long.
- **Not tried:** backups, since `stet deploy docker` needs a tool that this copy of Stet lacks, and a relay with TLS or a login.

### Bugs
**1. Review takes minutes to open for someone whose shaken decisions are at the top of a long chain.**
- *Input:* D1 rests on A1, A2 and A3, and each of D2 to D3000 rests only on the one before. The last 20 are Bo's, and the rest are someone else's. The architect rules all three assumptions false. Bo opens Review, or signs in, which takes him there.
- *Right answer:* it opens in seconds. README.md says that the app suits thousands of entries, and this is the first screen, where Bo learns what's shaken. It took 0.2 s before the rulings, and D3000's own screen, with the same three reasons, takes 4 s after them.
- *What it did:* with the release build, it took 100 s by a link and 160 s from signing in. The reply was 34 MB, and the page had 179,430 rows of chains. With only A1 fallen, the link took 19 s. Few teams will have a chain that deep, but one of 300 already took 7 s, or 10 s from signing in.

### For the owner to decide
I saw each of these.
1. **Two assumptions can say the same thing, and only one falls.** "Replies take under 10 ms" and "Replies take under 10ms" are both accepted, and a decision on the second still stands when the first is ruled false. So are "We don't ship abroad" and its copies with a curly apostrophe or a full stop. NOTES.md says that spacing is ignored, but a missing space counts, in a restated title too. I didn't call it a bug, since the tests ask only about titles that read the same, and a space can change the meaning.
2. **A slip on "Disable" can cost someone their decisions.** It's one press with no question, though a change of role asks first. Ann took over Bo's D2 before he was enabled again. He couldn't get it back, as NOTES.md says, and she could withdraw it.
3. **An engineer can be "The architect".** Once the first architect gives her own name, as README.md tells her to, that one is free. Bo took it, and Ann saw "The architect challenged it" over his note. He can't rule. NOTES.md allows taking a name that's been given up.
4. **A ground can be hard to find by its number.** With 200 decisions, typing "D1" in "Find a ground" offers D199 down to D100, but not D1. Typing "D2" and Enter ticks D200. Searching by title works.
5. **The map can't show an entry that much rests on.** If over 200 entries are tied to A1, choosing it gives "Choose one, to see just what it's tied to". A chain of 180 is drawn, but can't be read at the fullest zoom.
6. **Some ordinary names are refused as lookalikes,** such as Lan beside Ian, Ila beside Lia, and "Bo L" beside "Bo I". That follows NOTES.md, and a surname gets round it.
