# Standard Solutions Register

A laboratory's shared register of stock solutions and their dilutions. Analysts record each bottle as a weighing or as a dilution, and its concentration and its expiry are worked out for them. To mend a wrong entry, one proposes a correction and sees every descendant that it would change. While it waits, the proposer or a reviewer can amend it, with a note. Once a reviewer who has neither proposed nor amended it approves, each of those bottles' histories shows the old and new values, all of those people, and the ancestor that the change came from. Each bottle is "In use", "Expired" or "Discarded", and anyone can discard or restore one, with a reason. The register can be read, or downloaded as a spreadsheet, as it stood on any past date.

NOTES.md has the rules, and any open question.

## Starting it

    ADMIN_NAME="Ann Lee" ADMIN_EMAIL=ann@example.com ADMIN_PASSWORD=a-password stet run --watch

Open http://127.0.0.1:8081 and sign in. As the admin, you can load the sample laboratory into an empty register, and invite analysts and reviewers under People. `stet run` prints each invitation's link. The sample can't be erased, so don't load it into a register that you'll use for real work. This and the tests need Node 22.15 or later, and some tests need Chromium and Python 3.

    stet prove             # proves the rules
    stet test --scripts    # runs the tests, and then the built server
    stet accept            # records the saved types, after they change
    stet release           # writes the server, with the page in it, to out/

No command runs the script in slow/, which can take over a minute. After `stet build`, run it in an empty folder, with PROGRAM set to the whole path of tmp/main, PORT to a free port and URL to that port's http address.

## What's proved

A bottle's *recipe* is all that was typed for it, and its *entries* are its first record and each correction that has reached it. The proofs don't cover the screens, so what those show and send is only tested.

These hold for every change to the register, including any kind that's added later. The server also checks them at each save.

- No entry, proposal, amendment, decision, discard or restoration is ever edited or erased.
- Every bottle's current concentration is what its weighing or its source gives, to the last digit that's kept. Its expiry is the earlier of its own "Use by" and its source's expiry. So an approval leaves no descendant behind, even a discarded one, and no bottle expires later than any that it came from.
- No bottle descends from itself.
- Only an admin loads the sample, and only into an empty register.
- No account is given a name that another has, or one with a hidden character, and only an admin changes a name. Which spellings count as the same name, and which characters count as hidden, is only tested.

So do these, for every change but the one that loads the sample.

- No account approves a correction that it proposed or has ever amended. Only a reviewer or an admin approves or rejects, and only the proposer withdraws.
- Only the proposer, a reviewer or an admin amends, and only a proposal that's undecided and isn't out of date. An amendment differs both from what the proposal said and from what the bottle has.
- Once a bottle is recorded, only an approval gives it an entry. So an amendment, a rejection, a discard or a restoration changes no concentration or date, and puts no proposal out of date.
- An approval gives its bottle the recipe that the proposal last said, and changes no other bottle's recipe.
- An approval adds an entry to another bottle only if that descends from the corrected one, and its concentration, substance or expiry changes. A bottle's first entry names no correction.
- A proposal isn't approved if its bottle has had a new entry since it was proposed.
- A new bottle has a "Prepared on" that isn't after tomorrow in UTC, by the server's clock. No proposal or amendment removes that date, or moves it past then.
- No dilution is recorded with dates that clash with its source's, or from a discarded bottle.
- Only a discarded bottle is restored, and none is discarded twice in a row.
- Whatever is written is signed with the writer's own account and name, and the server's time. If that clock has been set back, it takes the time of the newest work before it.

These are proved too, and aren't checked as the server runs.

- **The past stays as it was.** Whatever is done later, the register at a past time has just the entries, proposals, amendments, decisions, discards and restorations that it had then. Loading the sample is an exception. A time after the newest work can also change, if the clock is set back across it, or if a change was still being saved when it was read. Working out a past date's states and marks for a screen or a spreadsheet is only tested.
- **No past time shows part of a change,** or a change without those before it, whatever the clock does. That the sample is dated before later work is only tested, and dates that an earlier release wrote aren't covered.
- **A preview lists exactly the bottles that an approval would then change,** each with its concentration and expiry before and after. It also names exactly those that would gain "Check dates". That a form gets a preview whenever it should is only tested, as are the rounding, the percentages and the order.
- **A proposal, an amendment, a decision, a discard or a restoration is saved as it was sent,** except that a recipe is tidied first, as by dropping stray spaces. That tidying alters nothing else, such as a purity, is only tested.
- **An amendment replaces what its proposal says, and nothing else.** The proposal keeps its bottle, reason and proposer, and no other proposal, bottle, decision or discard changes.
- **A proposal, an amendment or a decision is refused if it's behind.** A proposal has to come with its bottle's present count of entries, and an amendment or a decision with the proposal's present count of amendments. An approval also has to come with a checksum of the present preview. That the checksum changes with the preview is only tested, and so is that a screen sends what it showed.
- **A bottle is "In use" just when it isn't discarded or past its expiry,** and a dilution's dates are found to clash just when they do. That each screen asks about the right day and the right bottle is only tested.

Fair work is proved to get through src/ledger.stet, which writes in the register. It could still be refused on its way there, or by the checks at each save, and that it isn't is only tested. A change can also be too large to save (see Size).

- **An approval** is accepted if the correction is undecided, its bottle hasn't changed, and the reviewer hasn't proposed or amended it and has seen its last amendment and present preview. For an approval, the way there is proved too. Writing its entries can't overflow or crash, apart from one check inside Stet's store. That making the preview can't crash is only tested.
- **A recipe** is accepted just if it's possible: the amounts fit the flask, any source was recorded earlier, and "Use by" isn't before "Prepared on". The rules above on dates and sources apply too. A proposal also has to change the bottle, and an amendment to change a waiting proposal and leave it something to correct. Neither is refused for a clash or a discarded source.
- **A discard or a restoration** is accepted whenever it would change whether the bottle is discarded, and it changes nothing else.

The proofs take Stet's store on trust, and can't stop someone who has the data folder or sets the server's clock. They're about this release's changes, and suppose that what earlier releases saved kept the rules. Of that, a new release checks just the concentrations and expiries, so two accounts that already share a name go on sharing it.

## What's only tested

- That a fair amendment, rejection, withdrawal or invitation goes through, and that the rules let fair work pass.
- That a name which has signed anything never goes to someone else, and that the sample signs in no account's name. Every change is proved to pass those checks, but their search of the register is only tested.
- That the sample's story keeps the rules that it's let off. A test replays it a step at a time.
- That whole histories agree with a plain model, now and at every past time. These are random, with two substances, changes of name, unit or date alone, amendments, rejections, withdrawals, discards and restorations. Others go through the server, which has to repeat what its list, its bottles' pages and its spreadsheet said at each time.
- All that the page and the spreadsheet show, including the rounding to five figures, the further figures that tell two concentrations apart, which bottles are marked "Sample", the units, the filters, the reader's day, which bottle is named as setting an expiry, who is named as amending, a proposal's list of amendments, and the difference that comes with a proposal or a refusal.
- That a bottle's page and the list show nothing of one date under another, offline or with a server that hangs.
- That Enter in "Diluted from" picks only a bottle that was asked for, on each form and on a slow network.
- That an arrow has the old value on its left in any script. That's measured in Chromium.
- Which bottles are marked "Under review", and how many the list of corrections says that each reaches. src/outline.stet finds those by a quicker way than a preview does, and tests compare the two.
- That visitors and people who have left see nothing, and that only admins see email addresses. Everyone who is signed in may read every row, so no row is `Private`. The register is instead a private field of State, which src/access.stet hands out.
- That a register from before bottles had dates still opens, and can be corrected and amended. test/old_register.py starts on one that the release of that time saved. test/old_sample.py starts on one from before the "Sample" column, and checks that each bottle and correction reads as it did.
- Stale screens, two people acting at once, lost replies, crashes and restarts.
- Size. test/large_register.py corrects two stocks that have 9,999 descendants each, one of them in a single chain, and slow/many_proposals.py then asks for every screen's data with 4,500 proposals waiting. test/waiting_proposals.py does that with 4,125 proposals, in families of 2,500. test/many_amendments.py amends one such correction 2,000 times. Most screens scan the whole register, and a past date copies it. Tried by hand, each answered within a second with 100,000 bottles in small families, half of them discarded. An approval saves each bottle's whole history again. So a stock with 9,999 descendants takes about 33 corrections if it has both dates, or 3 if their texts are as large as can be. The next is refused, and nothing is saved.

## Limits

The owner has accepted these.

- **A fast clock.** No work is dated before earlier work. So if anything is signed while the server's clock is a year fast, the next year's work all gets that date, and no earlier date shows it. A time after the newest work can also gain entries, if the clock is set back across it.
- **An admin's second account.** "Their own correction" goes by account, so an admin who invites a second address of their own can approve their own work under another name.
- **No quota.** One account may write any amount, and nothing can be erased. A script that sends 60,000 proposals of the greatest length makes every later date too large to read as a past date, for good. The present can still be read. 40,000 such discards and restorations of one bottle also make that bottle's own page and its correction form too large to open, though the register still lists it and an ancestor's correction still reaches it. Between 15,000 and 20,000 amendments of the greatest length make that proposal's page too large to open, so it can't be decided on there. About 45,000 do to past dates what those proposals do.
- **A source recorded late.** A dilution can't be corrected to a source that was recorded after it. It has to be recorded again, and the first can then be discarded.

## Reading the code

Start with src/register.stet, which is what's saved, and src/state.stet, which has its rules. src/ledger.stet writes in the register, src/cascade.stet carries a correction down to the descendants, src/clashes.stet finds dates that clash, and src/past.stet turns the clock back. src/routes.stet lists the files that the screens in site/src/ call. src/soundness.stet, src/descent.stet and the three files that end in _proof.stet say what the claims mean, and never run.

The page uses Stet's look, data_table, tree_view, combobox, menus, dialog and toasts. It leaves out diff_view, which compares lines and paragraphs, since a correction changes named fields and those read better as a table. A bottle's history and a proposal's amendments are lists and not data_tables, since each entry is a few sentences.

## Putting it online
Stet's pages are experimental, and `stet doc KNOWN.pages` lists their known bugs.

For a hosting service, run `stet release --verify --target x86_64-linux-gnu` and then `stet deploy docker`, which adds a Dockerfile and out/backup. Ship everything in out/, and give it these settings. `stet doc DEPLOY BACKUPS` has the rest.
- HOST=0.0.0.0 serves other machines, and PORT is 8080 by default. HOSTS lists the names that people call it by, separated by commas, such as notes.example.com or a router's nas.lan or nas.fritz.box. The server refuses any other, apart from an address or a local name such as localhost.
- STET_BEHIND_PROXY=https says that a proxy in front of it handles TLS. With no proxy, as on a local network, set it to `none`. Passwords and cookies then travel unencrypted.
- DATA is the folder that it saves in, which has to be on a disk that lasts. After the first start, set DATA_THERE=1, so that it won't start empty if that disk is missing. Back it up with `out/backup --from FOLDER --to NEW_FOLDER`, and never with cp. Do that before an upgrade too, since a release from before amendments won't start on what this one has saved.
- ADMIN_EMAIL and ADMIN_PASSWORD add an admin, and ADMIN_NAME is the name that they sign with. Any admin can demote or disable another. Use an address that's yours, since its mail can reset the password. If no admin can sign in, a new address adds another. That takes an ADMIN_NAME that nobody else has, or else nobody is added and the log says why. A server whose first admin's name is refused doesn't start.
- SMTP is the mail relay's HOST:PORT, and SMTP_LOGIN is user:password@HOST if it needs a login. MAIL_FROM is the sender's address, and SITE_URL is where a mail's links lead.
