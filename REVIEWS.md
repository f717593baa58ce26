# Reviews

## 2027-01-08, at 16f5962
One small bug. I found no wrong standing, lost entry, panic or way into the log for a stranger.

### What I tried
- **"Also confirm" and the restate form, in the page:** grounds restated before, during and after a send, ticks during a send, a double click, lost replies, going offline, a restart, a second tab, a reload and Back.
- **The built server:** visitors, disabled accounts, repeated invitations, extreme numbers, and odd titles and names. 100 races to close a circle, and 100 between five overlapping confirmations. A kill and a restart, a journal cut short, and two servers on one folder.
- **Size, in Chromium:** with 3,000 decisions, in one chain or with 50 grounds each, the screens that I timed each opened within 1.5 s. On the largest form (21 decisions, 1,030 changed grounds), "Tick all" took 7.5 s and sending took 5 s, and all 21 were confirmed.

### Bugs
**1. On Review, someone else's action closes the Withdraw dialog while its author is typing.**
- *Input:* start from the log in TICKET.md's cases. On Review, Bo presses "Withdraw" on D3, which is to recheck, and types his reason. The architect rules A3 false, so D3 is now shaken.
- *Right answer:* the dialog stays open with his reason in it. NOTES.md says "Only Escape or its own buttons close a dialog", and he may still withdraw D3. The same steps on D3's own screen do leave it open.
- *What it did:* the dialog vanished, and was empty when he opened it again. His reason was only quoted on the page, under "This page has changed, and your text may not have been saved", for him to copy. It also happens the other way round, when a restatement beneath his shaken decision leaves it to recheck.

### For the owner to decide
I saw each of these. None breaks a written rule.
1. **A saved draft gets past the check on restating.** Bo types a new title for D2 and goes to Review. Ann restates D1. Bo presses "Restate" again, gets his draft back, adds a note and sends it. It's saved with no warning, which ends D2's recheck, though he wrote it before her change. The form does show her new wording. A reload does the same, as NOTES.md says, but coming back by the Back button is refused once. Should a draft remember when it was begun?
2. **A newly ticked ground can change unnoticed.** Bo ticks D5, "Ship one parcel", as he records a decision. Ann restates it as "Ship each item apart", and only its title changes on his form. He sends it, and it's saved with nothing to recheck. A restatement that adds D5 does the same, even if Ann's change comes after his press.
3. **Nobody is asked to recheck the decisions of someone who has left.** Disable Bo, and restate the ground of his D2. The team's figure goes up and D2 is marked, but it's in nobody's count and in no list on Review, where a shaken one would be listed.
4. **"Still right" loses its ticks if its author looks at a ground.** Bo ticks all, types his note, follows the form's link to D1 and presses Back. Nothing is ticked, and his note is only quoted. A reload does the same.
5. **"Built on it" has no room for titles in a long chain.** With each decision on the one before, the titles are gone from the 20th on, or the 14th on a phone, and scrolling sideways doesn't bring them back. Their numbers still show.
6. **A name can still pass for another's,** as NOTES.md says. Ann renamed herself "ꓐꓳ", in Lisu letters, while Bo held his name.
