// These tests break each rule on purpose. The mutations never do, so nothing else would notice if a
// rule were weakened or removed.
import ../share/recipe { Day, Recipe }
import ./fixtures { day, dilution, march, noon, signed_by, stock, two_families }
import ./ledger
import ./mixing
import ./register { Amendment, Bottle, Decision, Disposal, Entry, Verdict }
import ./sample { sample_book }

// Ann has recorded six bottles, and has proposed a new purity for the first.
fn laboratory() -> State {
  var db = State { register: two_families(), last_signed: noon }
  for name in ["ann", "bo"] { db.names.put(name, name) }
  propose(edit db, signed_by("ann"))
  db
}

fn propose(edit db: State, signed: Signature) {
  _ = ledger.propose(edit db.register, 1, stock(purity: 95), "Misread", signed)
}

fn amend(edit db: State, signed: Signature, recipe: Recipe = stock(purity: 96)) {
  ledger.amend(edit db.register, 1, recipe, "Again", signed)
}

fn amended_by(name: Str) -> State {
  var db = laboratory()
  amend(edit db, signed_by(name))
  db
}

// Saves Ann's amendment without asking the ledger.
fn slip_in_amendment(edit db: State, key: (Int, Int), recipe: Recipe) {
  db.register.amendments.put(key, Amendment { recipe, note: "Again", signed: signed_by("ann") })
}

// Returns the name of the first rule that `user_id` would break by making this edit, if any.
fn broken_by(
  user_id: Str,
  role: Role = :analyst,
  make_edit: fn(edit State),
  before: State = laboratory(),
  at: Moment = noon,
) -> Text? {
  var after = copy before, tx = saved_state.fake_tx(user_id, at, role.rank())
  after.last_signed = max(before.last_signed, at)
  make_edit(edit after)
  saved_state.run_rules(before, after, edit tx)
  tx.broken_rule.map(rule => "{rule.text()}")
}

test "only an admin changes a name, or gives someone else one" {
  rule = "only an admin changes a name, or gives someone else one"
  expect broken_by("cy", db => db.names.put("cy", "Cy")) is none
  expect broken_by("bo", :admin, db => db.names.put("ann", "Ann")) is none
  expect broken_by("bo", :reviewer, db => db.names.put(each("ann", "bo", "cy"), "Di")) == rule
  expect broken_by("bo", :reviewer, db => db.names.remove("bo")) == rule
}

const name_rule = "nobody is given a name that's someone else's"

test "nobody is given another account's name" {
  expect broken_by("cy", each(:analyst, :admin), db => db.names.put("cy", " BO")) == name_rule
  expect broken_by("bo", :admin, db => {
    for id in ["cy", "di"] { db.names.put(id, "Twin") }
  }) == name_rule
}

test "nobody is given a name that doesn't show" {
  expect broken_by("cy", each(:analyst, :admin), db => db.names.put("cy", "\u{202e}ob"))
    == "nobody is given a name that doesn't show"
}

test "a name that has signed anything never passes to anyone else" {
  var departed = amended_by("gil")
  _ = ledger.record(edit departed.register, stock(), signed_by("cy"))
  propose(edit departed, signed_by("di"))
  decide(edit departed, "ed", :rejected)
  discard(edit departed, signed_by("flo"))
  name = each("cy", "di", "ed", "flo", "gil")
  expect broken_by("bo", :admin, db => db.names.put("new", name), before: departed) == name_rule
  expect broken_by("bo", :admin, db => db.names.put(name, name), before: departed) is none
}

test "the sample signs in no account's name" {
  var named = State {}
  named.names.put("admin", "Priya")
  expect broken_by("admin", :admin, db => {
    db.has_sample = true
    _ = ledger.record(edit db.register, stock(), signed_by("priya"))
  }, before: named) == "the sample signs in no account's name"
}

test "a job, or an account with no name, can't sign" {
  nameless = Signature { user_id: each("", "cy"), name: "", at: noon }
  expect broken_by(nameless.user_id, db => propose(edit db, nameless))
    == "nobody signs in another's name, or for another time"
}

test "history is never edited or erased" {
  rule = "history is never edited or erased"
  expect broken_by("ann", db => db.register.bottles.remove(6)) == rule
  expect broken_by("ann", db => db.register.corrections.remove(1)) == rule
  expect broken_by("ann", db => {
    _ = db.register.corrections.update(1, correction => { correction.reason = "Another" })
  }) == rule

  expect broken_by("ann", db => {
    _ = db.register.bottles.update(1, bottle => { bottle.history[0].recipe.name = "Another" })
  }) == rule
}

test "nobody signs in another's name, or for another time" {
  rule = "nobody signs in another's name, or for another time"
  honest = signed_by("bo")
  expect broken_by("bo", db => { _ = ledger.record(edit db.register, stock(), honest) }) is none
  expect broken_by("bo", db => propose(edit db, honest)) is none

  forged = each(
    Signature { ..honest, user_id: "ann" },
    Signature { ..honest, name: "ann" },
    Signature { ..honest, at: honest.at - 24h },
  )
  expect broken_by("bo", db => { _ = ledger.record(edit db.register, stock(), forged) }) == rule
  expect broken_by("bo", db => propose(edit db, forged)) == rule
  expect broken_by("bo", db => amend(edit db, forged)) == rule
  expect broken_by("bo", db => discard(edit db, forged)) == rule
}

test "the register's dates never run backward" {
  rule = "the register's dates never run backward"
  expect broken_by("bo", db => { db.last_signed = noon + each(-1h, 1h) }) == rule
  expect broken_by("bo", db => {
    propose(edit db, signed_by("bo", at: noon + 1h))
    db.last_signed = noon
  }, at: noon + 1h) == rule

  set_back = noon - 2h
  expect broken_by("bo", db => propose(edit db, signed_by("bo")), at: set_back) is none
  expect broken_by("bo", db => propose(edit db, signed_by("bo", at: set_back)), at: set_back)
    == "nobody signs in another's name, or for another time"
}

// The other rules read only a bottle's latest entry.
test "a change can't slip a forged entry in under an honest one" {
  expect broken_by("bo", :reviewer, db => {
    decide(edit db, "bo", :approved)
    _ = db.register.bottles.update(1, bottle => {
      bottle.history.insert(1, Entry { ..bottle.latest(), signed: signed_by("ann") })
    })
  }) == "nobody signs in another's name, or for another time"
}

test "nobody types a concentration" {
  expect broken_by("ann", db => {
    number = ledger.record(edit db.register, each(stock(), dilution(2, 1, 10)), signed_by("ann"))
    _ = db.register.bottles.update(number, bottle => {
      bottle.history[0].contents.concentration = 5
    })
  }) == "every concentration and expiry follows from its weighing or its source"
}

test "nobody types an expiry" {
  expect broken_by("ann", db => {
    number = ledger.record(edit db.register, each(stock(), dilution(2, 1, 10)), signed_by("ann"))
    _ = db.register.bottles.update(number, bottle => {
      bottle.history[0].contents.expiry = march(9)
    })
  }) == "every concentration and expiry follows from its weighing or its source"
}

// Decides on Ann's proposal, without asking who may.
fn decide(edit db: State, name: Str, verdict: Verdict) {
  ledger.decide(edit db.register, 1, Decision {
    verdict,
    comment: "Checked",
    signed: signed_by(name),
  })
}

test "nobody approves their own correction" {
  expect broken_by("bo", :reviewer, db => decide(edit db, "bo", :approved)) is none
  expect broken_by("ann", each(:reviewer, :admin), db => decide(edit db, "ann", :approved))
    == "nobody approves their own correction"
  expect broken_by("ann", :reviewer, db => decide(edit db, "bo", each(:approved, :rejected)))
    == "nobody signs in another's name, or for another time"
}

test "only a reviewer approves or rejects, and only the proposer withdraws" (verdict: Verdict) {
  rule = "only a reviewer approves or rejects, and only the proposer withdraws"
  expect broken_by("bo", :analyst, db => decide(edit db, "bo", verdict)) == rule
  expect broken_by("bo", :admin, db => decide(edit db, "bo", :withdrawn)) == rule
  expect broken_by("ann", :analyst, db => decide(edit db, "ann", :withdrawn)) is none
}

test "a decision is never changed or erased" {
  var rejected = laboratory()
  decide(edit rejected, "bo", :rejected)
  expect broken_by("bo", :admin, db => db.register.decisions.remove(1), before: rejected)
    == "history is never edited or erased"
}

test "a proposal is a change to its bottle as that stands" {
  var corrected = laboratory()
  decide(edit corrected, "bo", :approved)
  honest = Correction {
    bottle: 1,
    version: 2,
    recipe: stock(purity: 90),
    reason: "Misread",
    signed: signed_by("ann"),
  }

  expect broken_by("ann", db => db.register.corrections.put(2, honest), before: corrected) is none

  wrong = each(
    Correction { ..honest, version: 1 },
    Correction { ..honest, version: 3 },  // This could be approved after the bottle's next change.
    Correction { ..honest, bottle: 7, version: 1 },
    Correction { ..honest, recipe: stock(purity: 95) },
  )
  expect broken_by("ann", db => db.register.corrections.put(2, wrong), before: corrected)
    == "a proposal is a change to its bottle as that stands"
}

test "an amendment is never edited or erased" {
  (rule, before) = ("history is never edited or erased", amended_by("ann"))
  expect broken_by("ann", db => db.register.amendments.remove((1, 1)), before: before) == rule
  expect broken_by(
    "ann",
    db => slip_in_amendment(edit db, (1, 1), stock(purity: 97)),
    before: before,
  ) == rule
}

test "an amendment changes a waiting proposal, and leaves it something to correct" {
  rule = "an amendment changes a waiting proposal, and leaves it something to correct"
  (waiting, fresh) = (amended_by("ann"), stock(purity: 97))
  expect broken_by("ann", db => slip_in_amendment(edit db, (1, 2), fresh), before: waiting) is none

  var decided = copy waiting, overtaken = copy waiting
  decide(edit decided, "bo", :rejected)
  propose(edit overtaken, signed_by("ann"))
  ledger.decide(edit overtaken.register, 2, Decision {
    verdict: :approved,
    signed: signed_by("bo"),
  })

  (before, key, recipe) = each(
    (decided, (1, 2), fresh),
    (overtaken, (1, 2), fresh),
    (waiting, (1, 3), fresh),
    (waiting, (2, 1), fresh),
    (waiting, (1, 2), stock(purity: 96)),
    (waiting, (1, 2), stock()),
  )
  expect broken_by("ann", db => slip_in_amendment(edit db, key, recipe), before: before) == rule
}

test "only the proposer or a reviewer amends" {
  expect broken_by("ann", db => amend(edit db, signed_by("ann"))) is none
  expect broken_by("bo", each(:reviewer, :admin), db => amend(edit db, signed_by("bo"))) is none
  expect broken_by("bo", db => amend(edit db, signed_by("bo")))
    == "only the proposer or a reviewer amends"
}

test "nobody approves a correction that they have amended" {
  rule = "nobody approves a correction that they have amended"
  var before = amended_by("bo")
  if each(false, true) {
    amend(edit before, signed_by("ann"), recipe: stock(purity: 97))
  }

  expect broken_by("bo", :admin, db => decide(edit db, "bo", :approved), before: before) == rule
  expect broken_by("bo", :admin, db => decide(edit db, "bo", :rejected), before: before) is none
  expect broken_by("bo", :admin, db => {
    amend(edit db, signed_by("bo"))
    decide(edit db, "bo", :approved)
  }) == rule
}

test "a bottle's preparation is given a date that has come, and never loses it" {
  rule = "a bottle's preparation is given a date that has come, and never loses it"
  (prepared_on, expected) = each<(Day?, Text?)>((march(2), none), (march(3), rule), (none, rule))
  recipe = Recipe { ..stock(), prepared_on }
  expect broken_by("ann", db => slip_in(edit db, recipe)) == expected

  proposed = Correction {
    bottle: 1,
    version: 1,
    recipe,
    reason: "Misread",
    signed: signed_by("ann"),
  }

  expect broken_by("ann", db => db.register.corrections.put(2, proposed)) == expected
  expect broken_by("ann", db => slip_in_amendment(edit db, (1, 1), recipe)) == expected
}

test "no dilution is recorded with dates that clash, or from a discarded bottle" {
  rule = "no dilution is recorded with dates that clash, or from a discarded bottle"
  expect broken_by("ann", db => slip_in(edit db, dilution(1, 1, 10))) is none
  expect broken_by(
    "ann",
    db => slip_in(edit db, dilution(1, 1, 10)),
    before: with_first_discarded(),
  ) == rule
  expect broken_by("ann", db => {
    slip_in(edit db, dilution(1, 1, 10, prepared_on: day("2027-02-28")))
  }) == rule
}

fn discard(edit db: State, signed: Signature) {
  ledger.dispose(edit db.register, 1, :discarded, "Used up", signed)
}

fn with_first_discarded() -> State {
  var db = laboratory()
  discard(edit db, signed_by("ann"))
  db
}

test "only a discarded bottle is restored, and only another is discarded" {
  honest = Disposal { act: :restored, reason: "Found", version: 1, signed: signed_by("bo") }
  expect broken_by(
    "bo",
    db => db.register.disposals.put((1, 2), honest),
    before: with_first_discarded(),
  ) is none

  (key, wrong) = each(
    ((1, 2), Disposal { ..honest, act: :discarded }),
    ((1, 2), Disposal { ..honest, version: 2 }),
    ((1, 3), honest),
    ((2, 1), honest),
    ((7, 1), Disposal { ..honest, act: :discarded }),
  )
  expect broken_by(
    "bo",
    db => db.register.disposals.put(key, wrong),
    before: with_first_discarded(),
  ) == "only a discarded bottle is restored, and only another is discarded"
}

test "a discard is never edited or erased" {
  rule = "history is never edited or erased"
  expect broken_by(
    "ann",
    db => db.register.disposals.remove((1, 1)),
    before: with_first_discarded(),
  ) == rule
  expect broken_by("ann", db => {
    _ = db.register.disposals.update((1, 1), disposal => { disposal.reason = "Another" })
  }, before: with_first_discarded()) == rule
}

// Records a seventh bottle, without asking the ledger.
fn slip_in(edit db: State, recipe: Recipe) {
  contents = mixing.contents_of(db.register, 7, recipe)
  db.register.bottles.put(7, Bottle {
    history: [Entry { recipe, contents, signed: signed_by("ann") }],
  })
}

test "a correction isn't approved if its bottle has changed" {
  var changed = laboratory()
  propose(edit changed, signed_by("ann"))
  decide(edit changed, "bo", :approved)
  approval = Decision { verdict: :approved, signed: signed_by("bo") }
  expect broken_by("bo", :reviewer, db => db.register.decisions.put(2, approval), before: changed)
    == "a correction isn't approved if its bottle has changed"
}

test "an approval gives the bottle what the proposal last said" {
  approval = Decision { verdict: :approved, signed: signed_by("bo") }
  expect broken_by("bo", :reviewer, db => db.register.decisions.put(1, approval))
    == "an approval gives the bottle what the proposal last said"
}

test "an approval doesn't give the bottle what the proposal said earlier" {
  var twice = amended_by("ann")
  amend(edit twice, signed_by("ann"), recipe: stock(purity: 97))
  expect broken_by("bo", :reviewer, db => decide(edit db, "bo", :approved), before: twice) is none

  var earlier = each(laboratory(), amended_by("ann"))
  decide(edit earlier, "bo", :approved)
  expect broken_by(
    "bo",
    :reviewer,
    db => catch_up(edit db.register, earlier.register),
    before: twice,
  ) == "an approval gives the bottle what the proposal last said"
}

test "one entry doesn't serve for two approvals" {
  var rivals = laboratory()
  propose(edit rivals, signed_by("ann"))
  expect broken_by("bo", :reviewer, db => {
    decide(edit db, "bo", :approved)
    db.register.decisions.put(2, Decision { verdict: :approved, signed: signed_by("bo") })
  }, before: rivals) == "an approval gives the bottle what the proposal last said"
}

test "an approval leaves no descendant behind" {
  rule = "every concentration and expiry follows from its weighing or its source"
  expect broken_by_leaving([each(5, 6)]) == rule and broken_by_leaving([3, 5]) == rule

  // Bottle 5 then changes without its source, which an earlier rule notices.
  expect broken_by_leaving([3]) == reach_rule
}

fn broken_by_leaving(left_behind: [Int]) -> Text? {
  broken_by("bo", :reviewer, db => {
    decide(edit db, "bo", :approved)
    for number in left_behind {
      db.register.bottles.put(number, two_families().bottle(number))
    }
  })
}

test "a bottle changes only when a correction is approved" {
  rule = "a bottle changes only when a correction is approved"
  expect broken_by("bo", :reviewer, db => {
    decide(edit db, "bo", :approved)
    _ = db.register.decisions.update(1, decision => { decision.verdict = :rejected })
  }) == rule

  expect broken_by("bo", :reviewer, db => {
    decide(edit db, "bo", :approved)
    _ = db.register.bottles.update(3, bottle => { bottle.history[1].recipe.name = "Slipped in" })
  }) == rule
}

const reach_rule = "a correction reaches only the descendants whose contents it changes"

// Approves the first correction, and repeats a bottle's latest entry as if that had reached it.
fn approve_and_touch(edit db: State, number: Int) {
  decide(edit db, "bo", :approved)
  _ = db.register.bottles.update(number, bottle => {
    bottle.history.push(Entry { ..bottle.latest(), signed: signed_by("bo"), correction: 1 })
  })
}

test "an approval adds no entry to another family" {
  expect broken_by("bo", :reviewer, db => approve_and_touch(edit db, each(2, 4))) == reach_rule
}

test "an approval adds no entry to a descendant that it leaves as it was" {
  var renaming = State { ..laboratory(), register: two_families() }
  renamed = Recipe { ..stock(), name: "Renamed" }
  _ = ledger.propose(edit renaming.register, 1, renamed, "Misread", signed_by("ann"))
  expect broken_by("bo", :reviewer, db => decide(edit db, "bo", :approved), before: renaming)
    is none
  expect broken_by("bo", :reviewer, db => approve_and_touch(edit db, 3), before: renaming)
    == reach_rule
}

test "if two corrections are approved together, a descendant names its own ancestor's" {
  var both = laboratory()
  _ = ledger.propose(edit both.register, 2, stock(), "Misread", signed_by("ann"))
  (named, expected) = each((2, none), (1, some(reach_rule)))
  expect broken_by("bo", :reviewer, db => {
    decide(edit db, "bo", :approved)
    ledger.decide(edit db.register, 2, Decision { verdict: :approved, signed: signed_by("bo") })
    _ = db.register.bottles.update(4, bottle => { bottle.history[1].correction = named })
  }, before: both) == expected
}

test "a bottle's first entry names no correction" {
  expect broken_by("ann", db => {
    number = ledger.record(edit db.register, stock(), signed_by("ann"))
    _ = db.register.bottles.update(number, bottle => { bottle.history[0].correction = 1 })
  }) == "a bottle's first entry names no correction"
}

test "only an admin loads the sample, into an empty register" {
  rule = "only an admin loads the sample, into an empty register"
  expect broken_by("bo", :admin, db => { db.has_sample = true }, before: State {}) is none
  expect broken_by("bo", :reviewer, db => { db.has_sample = true }, before: State {}) == rule
  expect broken_by("bo", :admin, db => { db.has_sample = true }) == rule
}

// The sample is let off most of the rules, so this replays it as if its people had really done it.
test "each step of the sample's story would have passed the rules" {
  story = sample_book(noon + 2400h)
  signatures = story.bottles.all().values().map(it => it.history[0].signed)
    + story.corrections.all().values().map(it => it.signed)
    + story.decisions.all().values().map(it => it.signed)
    + story.disposals.all().values().map(it => it.signed)

  var db = State {}
  for signed in signatures.sorted_by(it => it.at) {
    db.names.put(signed.user_id, signed.name)
    then = past.before(story, signed.at + 1ms)
    expect broken_by(
      signed.user_id,
      :reviewer,
      next => catch_up(edit next.register, then),
      before: db,
      at: signed.at,
    ) is none
    catch_up(edit db.register, then)
  }

  expect db.register.bottles.all().values() == story.bottles.all().values()
}

// The rules only see edits, so this puts each row rather than replacing the tables.
fn catch_up(edit book: Register, later: Register) {
  for row in later.bottles.all() { book.bottles.put(row.key(), row.value()) }
  for row in later.corrections.all() { book.corrections.put(row.key(), row.value()) }
  for row in later.amendments.all() { book.amendments.put(row.key(), row.value()) }
  for row in later.decisions.all() { book.decisions.put(row.key(), row.value()) }
  for row in later.disposals.all() { book.disposals.put(row.key(), row.value()) }
}
