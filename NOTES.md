# Notes

## Open questions

- **Whose midnight ends a day?** For now it's the reader's: a past date is read in their browser's time zone, which the page names. A laboratory with sites in several zones may want one fixed zone.
- **May the admin also review?** For now, yes. "Their own correction" goes by account, so an admin who invited a second address of their own could approve their own work under another name.
- **Should a bottle that's used up, or was recorded by mistake, leave the list?** For now every bottle stays. A correction to its name can say so.
- **Does a new dilution make a waiting proposal out of date?** For now, no, since the bottle itself hasn't changed. The reviewer is shown the new dilution, and the approval reaches it too.
- **What should happen if the server's clock is set back?** For now, work goes on, and takes the date of the newest work before it until the clock has caught up. So every past date gives something that the register really said. The price is that if anything is signed while the clock is a year fast, the next year's work all gets that date, and no earlier date shows it. The alternative is to refuse work meanwhile. Either way, a time after the newest work can still gain entries once the clock has gone back across it.
- **May someone who has lost their account have their name again?** For now, no. A name stays with its account, even a disabled one, so they add an initial. That goes for an admin who comes back by a new ADMIN_EMAIL too.
- **Should an admin be able to rename someone who has joined?** For now no screen does. So a misspelled name stays, as does one that an earlier release let two accounts share. A new name would only show on later work.
- **Should names that only look alike be refused?** For now "Ann" with a Cyrillic A is another name, so an admin can make two people read as one. Refusing words that mix alphabets would stop most of that.
- **Should there be a limit on what one account writes in a day?** For now there's none, and nothing can be erased. So an analyst's script that sends 60,000 proposals of the greatest length makes every later date too large to read as a past date, for good. The present can still be read.
- **Will a stock with thousands of descendants be corrected many times?** For now such an approval is refused in the end (README.md, Size). Saving each entry as a row of its own would lift that, and means converting the saved data.
- **May a dilution be corrected to a source that was recorded after it?** For now, no. If its true source was entered late, the dilution has to be recorded again.
- **Should real work be kept out of a register that has the sample?** For now it isn't. The sample's made-up entries fill the two months before it was loaded, and only the first screen says so, not the spreadsheet.
- **Should a change that nobody can see count as a correction?** For now a doubled space or a hidden character inside a field does, and its old and new values read the same. The alternative is to drop those as they're typed.

## Rules that always hold

Who may do what:

- A visitor sees nothing of the register. People join only by invitation.
- An **analyst** reads the whole register, for today or any past date, records bottles, proposes a correction to any bottle, and withdraws their own proposals.
- A **reviewer** also approves or rejects other people's proposals.
- An **admin** also invites people, gives out roles, disables accounts and loads the sample laboratory. Only admins see email addresses.

The register:

- Nobody types a concentration. It always follows from the bottle's weighing, or from the bottle that it was diluted from.
- Nobody approves their own correction.
- History is never edited or erased. That covers a bottle's entries, every proposal and every decision.
- No work is dated before earlier work. So any past time gives the register as it really stood once, and never part of an approval.
- Later work never changes what the register gives for a time before its newest work. Nor does it for any other past time, unless the server's clock is set back across that.
- Nobody signs in another's name, or for another time.
- Nobody is given a name that another account has, or that someone else has signed with. That covers invitations, ADMIN_NAME and the sample's people. Only an admin changes a name.
- Nobody is given a name with a character that doesn't show, apart from spaces and the joiners that Persian and Indic words need.
- A bottle changes only when a correction is approved. A proposal, a rejection or a withdrawal changes no concentration.
- Any reviewer but the proposer can approve a waiting correction whose bottle hasn't changed.
- An approval gives the bottle just what was proposed, and updates every descendant together with it.
- An approval adds an entry only to its own bottle, and to descendants whose contents change. So a history never names a false ancestor, and a bottle's first entry names no correction.
- A proposal is saved with the version that its bottle had at the time.
- If the bottle has changed since the proposal was made, approval is refused and the difference is shown.
- No bottle descends from itself.
- The sample laboratory goes only into an empty register. It's the one thing that is written with past dates, and with the names of people who have no account.

## Other rules that you'd notice

- Masses are in mg, volumes in mL and purity in percent. The analyst chooses the unit that a bottle's concentration is shown in.
- A concentration is kept to 10⁻¹² mg/L, and shown to five significant figures, with halves rounded up. One below 0.1 ng/L is shown as "< 0.1 ng/L".
- An aliquot has to be smaller than the final volume, and a weighing can't be over 2,000 mg for each mL.
- A correction may change anything that was typed, including which bottle a dilution came from. That source has to have a lower number than the dilution.
- A correction has to change something. A rejection needs a reason, as a proposal does.
- Spaces at either end of a field are dropped, and a right-to-left override in one is saved as the replacement mark U+FFFD.
- A descendant gets a new entry only if its concentration or its substance changes, so correcting a name reaches no other bottle.
- A bottle counts as changed when a correction reaches it from an ancestor, and also if it was changed and then changed back.
- Several proposals may wait on one bottle. Approving one puts the rest out of date, and they stay listed until they're rejected or withdrawn.
- If the bottles that an approval would reach have changed since the reviewer's screen showed them, the first press is refused, and the reviewer may press again.
- A past date means the end of that day. With a time, it means the end of that minute. When summer time ends, a minute that comes twice is taken the first time.
- A bottle is marked "Under review" while a proposal that could still be approved would change it.
- A search of over 1,000 characters is refused.
- The spreadsheet has every page of what the register lists, with its search, filter and date. Its times are in UTC.
- Two names count as the same if they differ only in case, in spacing or in marks that don't show. Letters that only look alike, such as a Latin and a Cyrillic A, count as different.
- The sample is refused if one of its people has an account's name.
