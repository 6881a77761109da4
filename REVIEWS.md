# Reviews

## 8 January 2027, at 16635b4

**No bug found.** This looked hardest at amending, which is the newest work. It used the built server, with Chromium for the page.

### What was tried

- **The amendment's form:** overtaken and then sent, reloaded, left and gone back to, canceled and started again; changed between a weighing and a dilution, by either person; a half-cleared "Use by"; and figures such as "98,5", "1,000" and "9e1".
- **Deciding on an amended proposal:** "Approve" and "Reject" from a screen that was behind, a double click, a slow network, and a preview that shrank while its third page was showing.
- **Refusals:** a visitor; notes and names that are blank in Unicode, or too long; numbers and counts out of range; impossible sources and aliquots; and "Prepared on" removed, tomorrow and the day after.
- **Two amendments and an approval at once,** 40 times. Just one succeeded each time, and the bottle agreed with it. Every proposal read the same after the server was killed and restarted.
- **Past dates** where summer time skips midnight or the chosen minute, and 14 hours ahead of UTC.
- **A stock with 9,999 dilutions.** Its page, its correction, the amendment's form and both lists each opened within two seconds.

### For the owner to decide

README.md or NOTES.md names each of these, so none is counted as a bug. Each was seen, and could hurt someone. The owner hasn't yet accepted the first three.

1. **One analyst's script can end the reading of past dates, for good, in two minutes.** After 20,000 amendments of the greatest length to their own proposal, its page was refused as too large. After 45,000, so was the register at a date after them. The present could still be read. Should there be a limit on amendments?
2. **A proposal that every reviewer and admin has amended can't be approved.** Two reviewers and the admin each amended one, and all three were then refused. Where one person does all the reviewing, their first amendment does this, and the analyst has to type it again, which the ticket meant to spare them. The form does say that someone else has to approve. This is the open question in NOTES.md.
3. **A very large family can only be corrected so often.** With 9,999 dilutions that have both dates, the stock's 34th approval was refused for lack of memory, and nothing was saved. A wrong purity would then have to stay.
4. **An admin's second account gets round amending too.** An admin amended an analyst's proposal from 61 % to 1 %, and approved it from a reviewer's account that they had invited. The owner has accepted this for an admin's own proposals.
5. **An amendment under a fast clock misdates later work,** as the owner has accepted of other work. After one that was made five days fast, an approval on 2 March was dated 6 March, and the end of 2 March still showed the old concentration.
