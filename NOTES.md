# Notes

## Open questions

None.

## Rules that always hold

Who may do what:

- A visitor sees nothing of the register. People join only by invitation.
- An **analyst** reads the whole register, for today or any past date, records, discards and restores bottles, proposes a correction to any bottle, and amends or withdraws their own proposals.
- A **reviewer** also amends, approves or rejects other people's proposals.
- An **admin** also reviews, invites people, gives out roles, disables accounts and loads the sample laboratory. Only admins see email addresses.

The register:

- Nobody types a concentration. It always follows from the bottle's weighing, or from the bottle that it was diluted from.
- Nobody types an expiry. It's the earlier of the bottle's own "Use by" and its source's expiry, and with neither there's none.
- No bottle expires later than any bottle that it came from, even straight after a correction.
- A new bottle has a "Prepared on" date, which isn't after tomorrow in UTC, and no proposal or amendment removes one or moves it past then. "Use by" is never before it. Both are from 2000 to 2099.
- A form's source changes only to a bottle that the user asked for.
- A dilution isn't recorded if its dates clash or its source is discarded. A correction is never refused for either.
- Nobody approves their own correction, which is one that they proposed or have ever amended. That goes by account. A reviewer who has amended it may still reject it.
- History is never edited or erased. That covers a bottle's entries, every proposal, amendment and decision, and every discard and restoration.
- Only a discarded bottle is restored, and only another is discarded.
- Discarding hides nothing. The bottle stays in the register, and a correction still reaches it and every descendant. Neither a discard nor a restoration touches another bottle or puts a proposal out of date.
- A past date shows the expiry, state and marks that each bottle had then, whatever has happened since. "Under review" goes by what each proposal said then.
- A bottle's page never shows one date's figures or state as another's, and nor does the register's list.
- No work is dated before earlier work. So any past time gives the register as it really stood once, and never part of an approval.
- Later work never changes what the register gives for a time before its newest work. Nor does it for any other past time, unless the server's clock is set back across that.
- Nobody signs in another's name, or for another time.
- Nobody is given a name that another account has, or that someone else has signed with. That covers invitations, ADMIN_NAME and the sample's people. Only an admin changes a name.
- Nobody is given a name with a character that doesn't show, apart from spaces and the joiners that Persian and Indic words need.
- What was typed or worked out for a bottle changes only when a correction is approved. A proposal, an amendment, a rejection or a withdrawal changes no concentration or date.
- Only a waiting proposal is amended, and not one that's decided or out of date. It keeps its number, proposer and reason.
- An amendment has a note, changes the proposal, and would be accepted as a new proposal.
- An amendment is refused if the proposal has been amended since its form was opened.
- Any reviewer who hasn't proposed or amended it can approve a waiting correction whose bottle hasn't changed.
- An approval gives the bottle just what the proposal last said, and updates every descendant together with it.
- An approval adds an entry only to its own bottle, and to descendants whose concentration, substance or expiry changes. So a history never names a false ancestor, and a bottle's first entry names no correction.
- A proposal is saved with the version that its bottle had at the time.
- If the bottle has changed since the proposal was made, approval is refused and the difference is shown.
- No bottle descends from itself.
- The sample laboratory goes only into an empty register. It's the one thing that is written with past dates, and with the names of people who have no account.

## Other rules that you'd notice

- Masses are in mg, volumes in mL and purity in percent. The analyst chooses the unit that a bottle's concentration is shown in.
- A concentration is kept to 10⁻¹² mg/L, and shown to five significant figures, with halves rounded up. One below 0.1 ng/L is shown as "< 0.1 ng/L".
- In a history, a refusal or an out-of-date proposal's difference, two concentrations that differ but round alike both get the fewest further figures that tell them apart, even if the unit changes too. If both are below 0.1 ng/L, it says "changed and is still below 0.1 ng/L". Everything else keeps five figures, including the table of bottles that a correction reaches.
- An aliquot has to be smaller than the final volume, and a weighing can't be over 2,000 mg for each mL.
- A correction may change anything that was typed, including which bottle a dilution came from. That source has to have a lower number than the dilution, and may be discarded.
- In "Diluted from", Enter with nothing typed leaves the source alone, and sends the form as it does in any other field. After a whole code, such as "B-008" or "b-008" but not "B-8", it picks that bottle once the server has answered, or else the field says why that can't be used. After other words it picks the first match. The arrow keys and a click pick any that's listed.
- A correction has to change something. A rejection, a discard and a restoration each need a reason, as a proposal does. An amendment's note is held to the same length.
- Spaces at either end of a field are dropped, and a right-to-left override in one is saved as the replacement mark U+FFFD.
- A doubled space or a hidden character inside a field counts as a correction, though the old and new values read the same.
- A bottle is "Discarded", or else "Expired" from the day after its expiry, or else "In use". The day is the reader's, or the date that they picked.
- A bottle's page names the bottle that sets its expiry, which in a tie is the nearest.
- A dilution clashes if it was prepared before its source was, or after its source's expiry. A missing date clashes with nothing. An expired bottle is still offered as a source, since the dilution may have been made in time.
- A dilution is marked "Check dates" while it clashes, and its page says why. The proposer and the reviewer see which bottles would gain that mark. Gaining it is no entry, and doesn't make a bottle "Under review".
- "Tomorrow in UTC" goes by the server's clock, even while work is being given a later date.
- A correction's preview says if it moves "Prepared on" past tomorrow in UTC. A date that's left as the bottle has it isn't checked again, and an approval is never refused for its dates.
- A bottle that was saved without dates can be corrected without them, or be given either one.
- Correcting a name reaches no other bottle.
- A bottle counts as changed when a correction reaches it from an ancestor, and also if it was changed and then changed back.
- A new dilution doesn't put a proposal out of date. The reviewer is shown it, and the approval reaches it too.
- Several proposals may wait on one bottle. Approving one puts the rest out of date, and they stay listed until they're rejected or withdrawn.
- If the bottles that an approval would reach or mark have changed since the reviewer's screen showed them, the first press is refused, and the reviewer may press again. So is the first press of "Approve", "Reject" or "Withdraw" after an amendment that the screen didn't open with.
- If every reviewer and admin has proposed or amended a correction, it has to be rejected or withdrawn, and proposed again.
- A proposal that's out of date has no "Amend" button. Its page shows the difference, and so does a form that's already open.
- An amendment's form that has been overtaken is refused however often it's sent, even if the proposal was amended back. "Start again" fills it in afresh.
- In a history, a proposal's amendments and the list of corrections, the old value is on the left of its arrow and the new one on the right, in any script. A long one wraps on its own side. Nothing is added to the text for that.
- A proposal's page lists its amendments oldest first, each against what the proposal said just before. A history names each amender once, in the order that they first amended.
- If the server's clock is set back, work goes on, and takes the date of the newest work before it until the clock has caught up.
- A past date means the end of that day in the reader's time zone, which the page names. With a time, it means the end of that minute. When summer time ends, a minute that comes twice is taken the first time.
- Until the server has answered for the date that's asked, a bottle's page withholds its name, figures, state, family, history and buttons, and says why, in print too. The list withholds its rows. The date can still be changed, and the answer comes by itself.
- On a past date, a bottle that has been corrected since gives today's concentration, and today's expiry too if that differs.
- A bottle is marked "Under review" while a proposal that could still be approved would change it.
- A search of over 1,000 characters is refused. A search doesn't look at dates.
- Prepared, use-by and expiry dates are written as "30 June 2027" for every reader, and as 2027-06-30 in the spreadsheet.
- The register opens on every bottle. It can be filtered by state and by "Check dates", and sorted by expiry, with none counting as latest.
- There's no limit on what one account writes. A stock with thousands of descendants can only be corrected so many times (README.md, Size).
- The spreadsheet has every page of what the register lists, with its search, filter and date. Its times are in UTC, and its last columns are "Prepared on", "Expiry", "State", "Check dates" and "Sample".
- Two names count as the same if they differ only in case, in spacing or in marks that don't show. Letters that only look alike, such as a Latin and a Cyrillic A, count as different.
- A name stays with its account, even a disabled one, so someone who comes back by a new address adds an initial. No screen renames anyone who has joined.
- The sample is refused if one of its people has an account's name. It has a bottle in each state.
- Real work may follow the sample. The first screen says that the sample is made up. The spreadsheet's "Sample" is "Yes" for just the bottles that it loaded, even once they're corrected, and "No" for the rest, even their dilutions.
