# Reviews

## 8 January 2027, at 16635b4

**No bug found.** This looked hardest at amending, which is the newest work. It used the built server, with Chromium for the page.

### What was tried

- **The amendment's form:** overtaken and then sent, reloaded, left and gone back to, canceled and started again; changed between a weighing and a dilution, by either person; a half-cleared "Use by"; and figures such as "98,5", "1,000" and "9e1".
- **Deciding on an amended proposal:** "Approve" and "Reject" from a screen that was behind, a double click, a slow network, and a preview that shrank while its third page was showing.
- **Refusals:** a visitor; notes and names that are blank in Unicode, or too long; numbers and counts out of range; impossible sources and aliquots; and "Prepared on" removed, tomorrow and the day after.
- **Two amendments and an approval at once,** 40 times. Just one succeeded each time, and the bottle agreed with it. Every proposal read the same after the server was killed and restarted.
- **Past dates** where summer time skips midnight or the chosen minute, and 14 hours ahead of UTC.
- **A stock with 9,999 dilutions.** Its page, its correction, the amendment's form and both lists each opened within two seconds.

### For the owner to decide

README.md or NOTES.md names each of these, so none is counted as a bug. Each was seen, and could hurt someone. The owner hasn't yet accepted the first three.

1. **One analyst's script can end the reading of past dates, for good, in two minutes.** After 20,000 amendments of the greatest length to their own proposal, its page was refused as too large. After 45,000, so was the register at a date after them. The present could still be read. Should there be a limit on amendments?
2. **A proposal that every reviewer and admin has amended can't be approved.** Two reviewers and the admin each amended one, and all three were then refused. Where one person does all the reviewing, their first amendment does this, and the analyst has to type it again, which the ticket meant to spare them. The form does say that someone else has to approve. This is the open question in NOTES.md.
3. **A very large family can only be corrected so often.** With 9,999 dilutions that have both dates, the stock's 34th approval was refused for lack of memory, and nothing was saved. A wrong purity would then have to stay.
4. **An admin's second account gets round amending too.** An admin amended an analyst's proposal from 61 % to 1 %, and approved it from a reviewer's account that they had invited. The owner has accepted this for an admin's own proposals.
5. **An amendment under a fast clock misdates later work,** as the owner has accepted of other work. After one that was made five days fast, an approval on 2 March was dated 6 March, and the end of 2 March still showed the old concentration.

## 8 January 2027, a second review, at fbb0e0c

**Two bugs found.** Both are in what the page shows, and neither changes what's saved. This looked where the first review didn't, with the built server and Chromium.

### Bugs

1. **While the server can't be reached, a bottle's page gives one date's figures as another's.**
   - **Input:** Load the sample, open B-002, and stop the server or go offline. Set "As it stood on" to a day before C-001 was approved. For a sample that's loaded on 8 January 2027, 15 November 2026 will do.
   - **Right answer:** 99.699 mg/L, as the page gives when the server is up, or else no figure. SPEC.md says that a past date shows "what the register said", and NOTES.md that it shows the state that the bottle had then. The register's list does withhold its rows in this case.
   - **What it did:** It said "This is what the register said at the end of Nov 15, 2026", above today's **96.092 mg/L**, undimmed, until the server came back.
   - **It goes the other way too.** Open B-008 at 1 December 2026, go offline, and press "Back to the present". The banner went, and this discarded bottle was shown as **"In use"**, with a "Dilute" button. B-002 likewise gave its uncorrected 99.699 mg/L as the present figure.
   - **The warning is slight.** A toast says "This page couldn't be brought up to date", but not that the figures are for another date. It's left out in print, and doesn't return once it's dismissed. When the server hung (`kill -STOP`), there was only a thin loading bar for the first 30 seconds.
2. **A correction from one Arabic or Hebrew text to another is shown backward.**
   - **Input:** Record a stock whose substance is "كافيين" (caffeine), and a dilution of it. Correct the substance to "أترازين" (atrazine), and approve that. Open the dilution's page, and the list of corrections.
   - **Right answer:** The arrow points from the old value to the new, as in every other entry. SPEC.md says that a history shows the old and new values, and these texts are allowed.
   - **What it did:** On the screen, the new value is on the left and the arrow points at the old one, so it reads as atrazine → caffeine. In the list, and in the history's "inherited from" line, nothing else says which is which. The entry's own line is backward too, though its old value is struck out. A Hebrew name did the same in the "inherited from" line. It takes a picture to see this, since the page's text is in the right order.

### What else was tried

- **A correction's form while another correction is approved:** the same field, other fields, a new source or method, "Keep mine" and "Use theirs", and the form reloaded, canceled or gone back to. None undid the other correction unasked.
- **Typing:** amounts in five other locales, too many decimal places, past dates key by key on a slow network, and odd dates and page numbers in the address.
- **Accounts:** inviting an address that has joined, left or been invited; old links; a reviewer demoted before deciding; an account disabled with a screen open; a changed password; two people in one browser; and a mail relay that's down.
- **The spreadsheet and the search:** formulas, names such as "2,4-D" and "1:100", line breaks, and the strongest and weakest concentrations.
- **A phone's screen, and print.** On the phone, the family tree cuts off figures from about the eighth generation.
- **The data folder:** a journal cut short, a second server on it, and a missing folder with DATA_THERE. The server refused to start each time.
- **100,000 bottles,** with a chain of 10,000 and 1,800 corrections. Each screen that was opened took under two seconds, as did 20 readers of a past date at once. The download was whole, and the spreadsheet was the same after a kill and a restart.

### For the owner to decide

Each was seen, and could hurt someone. None is counted as a bug, since README.md or NOTES.md names the first four, and the last shows on the screen before anything is saved.

1. **The spreadsheet doesn't say that the sample is made up.** Its 17 bottles came in the same file as real ones, with nothing to tell an auditor which were which.
2. **Two people can have names that look the same.** With "Ann" in the register, an admin could invite "Аnn", with a Cyrillic А, as a reviewer. No screen can rename her once she has joined.
3. **A correction can change nothing that shows.** A zero-width space in a stock's substance was taken as a proposal, from "Caffeine" to "Caffeine", that would reach every descendant.
4. **A dilution can't be corrected to a source that was recorded after it,** as the owner has accepted. Its own dilutions can't be moved to its replacement either, by the same rule, so the whole branch has to be recorded again.
5. **Enter in "Diluted from" can pick a bottle that wasn't meant.** With B-002 already chosen, a click in the field highlights the newest bottle. Enter then swapped B-002 for B-017, and a second Enter recorded atrazine in place of caffeine. Typing the discarded "B-008" and Enter picked its dilution B-009, with no word that B-008 is discarded.
