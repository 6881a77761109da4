# Standard Solutions Register

This is a web app in which a laboratory keeps its stock solutions and their dilutions. When a stock's purity turns out to have been entered wrongly, it finds every bottle that was diluted from that stock, and corrects them all together.

Analysts record each bottle as a weighing or as a dilution of another, and the register works out its concentration and its expiry. Anyone who is signed in can discard or restore a bottle, with a reason.

To mend an entry, someone proposes a correction, and sees every descendant that it would change. The proposer or a reviewer can amend it while it waits. A reviewer who has done neither then approves it. Each bottle's history shows the old and new values, all of those people, and the ancestor that the change came from.

Nothing is ever erased, so you can read the register as it stood on any past date, or download that as a spreadsheet. NOTES.md has the detailed rules.

## Trying it

You need Stet, and Node 22.15 or later. Start the server from this folder:

    ADMIN_NAME="Ann Lee" ADMIN_EMAIL=ann@example.com ADMIN_PASSWORD=a-password stet run --watch

1. **Sign in.** Open http://127.0.0.1:8081, and sign in as ann@example.com with the password a-password.
2. **Load the sample.** Press "Load the sample laboratory", and then "Load it". The register now lists 17 made-up bottles.
3. **Open a correction.** Go to Corrections, and open C-006. It corrects the purity of the atrazine stock, B-006, from 98.9 % to 97.6 %. It would reach that stock and four descendants, each by −1.31 %:

   | Bottle | Old | New |
   |-|-|-|
   | B-006 Atrazine stock | 994.14 mg/L | 981.08 mg/L |
   | B-007 Atrazine intermediate | 9.9414 mg/L | 9.8108 mg/L |
   | B-008 Atrazine spike | 99.414 µg/L | 98.108 µg/L |
   | B-009 Atrazine limit check | 99.414 ng/L | 98.108 ng/L |
   | B-017 Atrazine control | 49.707 µg/L | 49.054 µg/L |

4. **Approve it, and follow it down.** Press "Approve", and then open B-009. Its history gives "99.414 ng/L → 98.108 ng/L", inherited from B-006, proposed by Hannah Weiss and approved by you. The correction reached it through B-008, though that bottle has been discarded.
5. **Read a past date.** Set "As it stood on" to yesterday. B-009 is 99.414 ng/L again, and the page says "Corrected since. After C-006, the register now gives 98.108 ng/L."

The sample can't be erased from a register. Before you start real work, stop the server and delete the folder data/, where this one was saved. Then invite your analysts and reviewers under People. `stet run` prints each invitation's link in place of mailing it.

## What's proved

`stet prove` shows that the rules below hold of the server for every input. It doesn't cover the screens. A bottle's *recipe* is all that was typed for it, and its *entries* are its first record and each correction that has reached it.

### Every change keeps these rules

That includes any kind of change that's added later. The server also checks them at each save.

- No entry, proposal, amendment, decision, discard or restoration is ever edited or erased.
- Every bottle's concentration is what its weighing or its source gives, to the last digit that's kept. Its expiry is the earlier of its own "Use by" and its source's expiry. So an approval leaves no descendant behind.
- No bottle descends from itself.
- Only an admin loads the sample, and only into an empty register.
- Only an admin changes a name. No account is given a name that another has, or one with a hidden character.

### Every change but loading the sample keeps these too

- No account approves a correction that it proposed or has ever amended.
- Only a reviewer or an admin approves or rejects, and only the proposer withdraws.
- A proposal isn't approved if its bottle has had a new entry since it was proposed.
- An approval gives its bottle the recipe that the proposal last said, and changes no other bottle's recipe. It gives another bottle an entry only if that's a descendant whose concentration, substance or expiry changes.
- A bottle's first entry names no correction, and only an approval gives it another. So nothing else changes a concentration or a date.
- Only the proposer, a reviewer or an admin amends a proposal, and only while it's undecided and isn't out of date. An amendment differs both from what the proposal said and from what the bottle has.
- A new bottle has a "Prepared on" that isn't after tomorrow in UTC, by the server's clock. No proposal or amendment removes that date, or moves it past then.
- No dilution is recorded from a discarded bottle, or with dates that clash with its source's.
- Only a discarded bottle is restored, and none is discarded twice in a row.
- All work is signed with the writer's own account and name. It has the server's time, or that of the newest work if the clock has been set back.

### The past, the preview and what's saved

- **Later work leaves the past alone.** At any time before its newest work, the register keeps just the entries, proposals, amendments, decisions, discards and restorations that it had then. Only loading the sample adds to the past.
- **No past time shows part of a change,** or a change without those before it, whatever the clock does. The sample is the exception, since it's one change that spans two months.
- **A preview lists exactly the bottles that an approval would change,** with their concentrations and expiries before and after. It also names exactly those that would gain "Check dates".
- **What's saved is what was sent,** for a proposal, an amendment, a decision, a discard or a restoration. A recipe is tidied first, as by dropping stray spaces. An amendment replaces its proposal's recipe, and nothing else.
- **A call that's behind is refused.** A proposal has to come with its bottle's count of entries, and an amendment or a decision with the proposal's count of amendments. An approval also has to come with a checksum of the present preview.
- **A bottle is "In use" just when it isn't discarded or past its expiry,** and a dilution's dates are found to clash just when they do.

### Fair work is accepted

These are proved of src/ledger.stet, which writes in the register. For an approval, the way there from the call is proved too.

- **An approval** is accepted if the correction is waiting, and comes from a reviewer who hasn't proposed or amended it and has seen it as it is. Writing its entries can't overflow or crash, apart from one check inside Stet's store.
- **A recipe** is refused unless its amounts fit the flask, any source was recorded earlier, and its "Use by" isn't before its "Prepared on". Otherwise it's accepted, so long as it keeps the rules above and, in a proposal, changes the bottle. A proposal or an amendment isn't refused for a clash or a discarded source.
- **A discard or a restoration** is accepted whenever it would change whether the bottle is discarded, and it changes nothing else.

### What the proofs assume

They take Stet's store on trust, and suppose that memory doesn't run out. They can't stop someone who has the data folder or sets the server's clock.

They also suppose that what earlier releases saved kept the rules. A new release checks just the concentrations and expiries in that, so two accounts that already share a name go on sharing it.

A past time after the newest work is fixed too, unless the clock is set back across it, or a change was being saved as it was read.

## What's only tested

- **The screens and the spreadsheet.** All that they show and send is only tested. That includes the rounding, the percentages, the order, the filters, the differences, the reader's day, and the states and marks of a past date. Tests also check that no screen shows one date's figures under another while the server is away, that Enter in "Diluted from" picks only a bottle that was asked for, and that an arrow points forward in any script.
- **Who sees what.** Tests check that visitors and people who have left see nothing, and that only admins see email addresses.
- **Fair work, from end to end.** That it reaches the ledger and then passes the checks at each save is only tested, and so is that a rejection, a withdrawal or an invitation goes through.
- **The steps around a preview.** Tests check that a form gets a preview whenever it should, that making one doesn't crash, that its checksum changes with it, and that tidying a recipe alters nothing that matters.
- **The quicker answers.** src/outline.stet finds which bottles are "Under review", and how many each listed correction reaches. Tests compare that with the proved preview, and the bottles that "Diluted from" offers with those that the ledger accepts.
- **Names.** Which spellings count as one name, and which characters count as hidden, is only tested. So is the search of the register that keeps a name that has signed from going to someone else, or the sample from signing in an account's name.
- **The sample.** A test replays its story under the rules that it's let off, and another checks that it's dated before later work.
- **Whole histories.** Random ones are compared with a plain model, now and at every past time. Others go through the server, which has to repeat what it said at each time.
- **Mishaps.** The tests have stale screens, two people acting at once, lost replies, crashes and restarts.
- **Older registers.** test/old_register.py and test/old_sample.py open what two earlier releases saved.
- **Size.** Scripts correct stocks that have 9,999 descendants, amend such a correction 2,000 times, and ask for every screen's data with over 4,000 proposals waiting.

## Limits

The owner has accepted these.

- **A fast clock.** No work is dated before earlier work. So if anything is signed while the server's clock is a year fast, the next year's work all gets that date, and no earlier date shows it. A time after the newest work can also gain entries, if the clock is set back across it.
- **An admin's second account.** "Their own correction" goes by account, so an admin who invites a second address of their own can approve their own work under another name.
- **A source recorded late.** A dilution can't be corrected to a source that was recorded after it. It has to be recorded again, and the first can then be discarded.
- **Right-to-left names.** In "Diluted from", an Arabic or Hebrew name is drawn between the concentration's figure and its unit.
- **No quota.** One account may write any amount, and nothing can be erased. So a script that sends texts of the greatest length can make these too large to open, for good:
  - The list of corrections is too large at about 45,000 proposals, or at about 31,000 if each changes every text and uses four-byte characters.
  - Every later date is too large to read as a past date after 60,000 proposals, or about 45,000 amendments. The present can still be read.
  - A proposal's page is too large after 15,000 to 20,000 amendments, so it can't be decided on there.
  - A bottle's page and its correction form are too large after 40,000 discards and restorations. The register still lists it, and an ancestor's correction still reaches it.

Size sets one more limit. An approval saves each bottle's whole history again, so a stock with 9,999 descendants takes about 33 corrections if it has both dates, or 3 if their texts are as large as can be. The next is refused, and nothing is saved. Most screens scan the whole register, and a past date copies it. Tried by hand with 100,000 bottles in small families, each answered within a second.

## Working on it

    stet prove             # proves the rules
    stet test --scripts    # runs the tests, and then the scripts in test/ on the built server
    stet accept            # records the saved types, after they change
    stet release           # writes the server, with the page in it, to out/

Some tests need Chromium and Python 3. No command runs the script in slow/, which can take over a minute. After `stet build`, run it in an empty folder, with PROGRAM set to the whole path of tmp/main, PORT to a free port and URL to that port's http address.

### Reading the code

1. src/register.stet is what's saved. `State.rules`, in src/state.stet, lists the subjects of the rules and says which bind the sample, and src/rules.stet has the rules themselves.
2. src/access.stet says who may do what. Everyone who is signed in may read every row, so none is `Private`. The register is a private field of State instead, which that file hands out.
3. src/ledger.stet writes in the register. It asks src/sources.stet which bottles may be a source, src/clashes.stet which dates clash, and src/cascade.stet how a correction reaches the descendants. src/past.stet turns the clock back.
4. src/routes.stet lists the files that the screens in site/src/ call.
5. src/soundness.stet, src/descent.stet and the three files that end in _proof.stet say what the claims mean, and never run.

Each .tests file is named for its subject. They share the recipes in src/fixtures.tests and the steps in src/scenes.tests, and the scripts share test/laboratory.py.

The page uses Stet's look, data_table, tree_view, combobox, menus, dialog and toasts. It leaves out diff_view, which compares lines and paragraphs, since a correction changes named fields and those read better as a table. A bottle's history and a proposal's amendments are lists and not data_tables, since each entry is a few sentences.

## Putting it online

Stet's pages are experimental.

For a hosting service, run `stet release --verify --target x86_64-linux-gnu` and then `stet deploy docker`, which adds a Dockerfile and out/backup. Ship everything in out/, and give it these settings.

- HOST=0.0.0.0 serves other machines, and PORT is 8080 by default. HOSTS lists the names that people call it by, separated by commas, such as notes.example.com or a router's nas.lan or nas.fritz.box. The server refuses any other, apart from an address or a local name such as localhost.
- STET_BEHIND_PROXY=https says that a proxy in front of it handles TLS. With no proxy, as on a local network, set it to `none`. Passwords and cookies then travel unencrypted.
- DATA is the folder that it saves in, which has to be on a disk that lasts. After the first start, set DATA_THERE=1, so that it won't start empty if that disk is missing. Back it up with `out/backup --from FOLDER --to NEW_FOLDER`, and never with cp. Do that before an upgrade too, since a release from before amendments won't start on what this one has saved.
- ADMIN_EMAIL and ADMIN_PASSWORD add an admin, and ADMIN_NAME is the name that they sign with. Any admin can demote or disable another. Use an address that's yours, since its mail can reset the password. If no admin can sign in, a new address adds another. That takes an ADMIN_NAME that nobody else has, or else nobody is added and the log says why. A server whose first admin's name is refused doesn't start.
- SMTP is the mail relay's HOST:PORT, and SMTP_LOGIN is user:password@HOST if it needs a login. MAIL_FROM is the sender's address, and SITE_URL is where a mail's links lead.
