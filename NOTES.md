# Notes

## Open questions

None.

## Rules that always hold

### People

- A visitor sees nothing of the register. People join only by invitation.
- An **analyst** reads the whole register, for today or any past date, records, discards and restores bottles, proposes a correction to any bottle, and amends or withdraws their own proposals.
- A **reviewer** also amends, approves or rejects other people's proposals.
- An **admin** also reviews, invites people, gives out roles, disables accounts and loads the sample laboratory. Only admins see email addresses, or change a name.
- Nobody is given a name that another account has, that someone else has signed with, or that has a character that doesn't show, apart from spaces and the joiners that Persian and Indic words need. That covers invitations, ADMIN_NAME and the sample's people.

### Bottles

- Nobody types a concentration or an expiry. A concentration follows from the bottle's weighing or its source. An expiry is the earlier of its own "Use by" and its source's expiry, and with neither there's none. So no bottle ever expires later than one that it came from.
- A new bottle has a "Prepared on" that isn't after tomorrow in UTC, and no proposal or amendment removes that date or moves it past then. "Use by" is never before it. Both are from 2000 to 2099.
- A source was recorded before its dilution, so no bottle descends from itself. A new dilution is refused if its source is discarded or their dates clash, but a correction never is.
- A form's source changes only to a bottle that the user asked for.
- A bottle is discarded and restored in turn. Neither touches another bottle or puts a proposal out of date. A discarded bottle stays in the register, and a correction still reaches it and its descendants.

### Corrections

- What was typed or worked out for a bottle changes only when a correction is approved.
- A proposal is saved with its bottle's version. If the bottle has changed since, the proposal is out of date: approval is refused, and the difference is shown.
- Only a waiting proposal is amended, and it keeps its number, proposer and reason. An amendment has a note, changes the proposal, and would be accepted as a new proposal. It's refused if there has been another since its form was opened.
- No account approves a correction that it proposed or has ever amended, though an amender may reject it. Any other reviewer can approve it while it's waiting.
- An approval gives the bottle just what the proposal last said, and updates every descendant together with it. It adds an entry only to that bottle, and to descendants whose concentration, substance or expiry changes. So a history never names a false ancestor, and a first entry names no correction.

### History and the clock

- No entry, proposal, amendment, decision, discard or restoration is ever edited or erased.
- Nobody signs in another's name, or for another time. The one exception is the sample laboratory, which has past dates and people with no account, and goes only into an empty register.
- No work is dated before earlier work. If the server's clock is set back, work takes the date of the newest work until the clock has caught up.
- A past time gives the register as it really stood, with the expiries, states and marks of that time, and never part of an approval. "Under review" goes by what each proposal said then. Later work doesn't change that answer, unless the time is after the newest work and the clock is set back across it.
- Neither a bottle's page nor the register's list shows one date's figures or state as another's.

## Other rules that you'd notice

### Typing

- Masses are in mg, volumes in mL and purity in percent. An aliquot has to be smaller than the final volume, and a weighing can't be over 2,000 mg for each mL.
- Spaces at either end of a field are dropped, and a right-to-left override is saved as the replacement mark U+FFFD. A doubled space or a hidden character inside a field counts as a change, though it doesn't show.
- A rejection, a discard and a restoration each need a reason, as a proposal does. A reason or a note has up to 1,000 characters.
- In "Diluted from", Enter with nothing typed leaves the source alone and sends the form. After a whole code, such as "B-008" or "b-008" but not "B-8", it picks that bottle once the server has answered, or else the field says why that can't be used. After other words it picks the first match. The arrow keys and a click pick any that's listed.

### Concentrations

- The analyst chooses the unit. A concentration is kept to 10⁻¹² mg/L, and shown to five significant figures, with halves rounded up. One below 0.1 ng/L is shown as "< 0.1 ng/L".
- In a history, a refusal or an out-of-date proposal's difference, and only there, two concentrations that differ but round alike get the fewest further figures that tell them apart, even if the unit changes too. If both are below 0.1 ng/L, it says "changed and is still below 0.1 ng/L".
- An old value is on the left of its arrow and the new one on the right, in any script. A long one wraps on its own side.

### Dates and states

- Prepared, use-by and expiry dates are written as "30 June 2027" for every reader, and as 2027-06-30 in the spreadsheet.
- A bottle is "Discarded", or else "Expired" from the day after its expiry, or else "In use". The day is the reader's, or the date that they picked. Its page names the bottle that sets its expiry, which in a tie is the nearest.
- A dilution clashes if it was prepared before its source was, or after its source's expiry. A missing date clashes with nothing. An expired bottle is offered as a source, since the dilution may have been made in time.
- A dilution is marked "Check dates" while it clashes, and its page says why. The proposer and the reviewer see which bottles would gain that mark. Gaining it is no entry, and doesn't make a bottle "Under review".
- "Tomorrow in UTC" goes by the server's clock, even while work is being given a later date. A correction's preview says if it moves "Prepared on" past then. A date that's left alone isn't checked again, and an approval is never refused for its dates.
- A bottle that was saved without dates can be corrected without them, or be given either one.

### Proposing, amending and deciding

- A correction may change anything that was typed, including the source, and has to change something.
- A bottle is marked "Under review" while a proposal that could still be approved would change it.
- Several proposals may wait on one bottle. Any new entry puts them out of date, even one from an ancestor or one that's later changed back, and they stay listed until they're rejected or withdrawn. A new dilution doesn't: the reviewer is shown it, and the approval reaches it too.
- A decision from a screen that's behind is refused once, and may be pressed again. A screen is behind if the proposal has been amended, or for "Approve", if the bottles that it would reach or mark have changed.
- An amendment's form that has been overtaken is refused however often it's sent, even if the proposal was amended back, until "Start again" fills it in afresh. An out-of-date proposal has no "Amend" button, and a form that's already open shows the difference.
- If every reviewer and admin has proposed or amended a correction, it has to be rejected or withdrawn, and proposed again.
- A proposal's page lists its amendments oldest first, each against what it said just before. A history names each amender once, in the order that they first amended.

### Reading the register

- The register opens on every bottle. It can be filtered by state and by "Check dates", and sorted by expiry, with none counting as latest. A search doesn't look at dates, and is refused if it's over 1,000 characters.
- A past date means the end of that day in the reader's time zone, which the page names. With a time, it means the end of that minute, and the first time round if summer time's end repeats it.
- On a past date, a bottle that has been corrected since gives today's concentration, and today's expiry too if that differs.
- Until the server has answered for the date that's asked, a bottle's page withholds its name, figures, state, family, history and buttons, and says why, in print too. The list withholds its rows. The date can still be changed, and the answer comes by itself.
- The spreadsheet has every page of what the register lists, with its search, filter and date. Its times are in UTC, and its last columns are "Prepared on", "Expiry", "State", "Check dates" and "Sample".

### Names and the sample

- Two names count as the same if they differ only in case, in spacing or in marks that don't show, but not if their letters only look alike, as a Latin and a Cyrillic A do. A name stays with its account, even a disabled one, and no screen renames anyone who has joined. So someone who comes back by a new address adds an initial.
- The sample has a bottle in each state, and real work may follow it. The first screen says that it's made up. The spreadsheet's "Sample" is "Yes" for just the bottles that it loaded, even once they're corrected, and "No" for the rest, even their dilutions.
