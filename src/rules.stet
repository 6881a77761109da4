// The rules that `State.rules` calls, by subject. Most have their test in register_rules.stet.
//
// Each `keeps_rule` is checked as a change is saved, and the `proved require` after it has the
// prover show that no change can break it. The lines under `skips_proof` are proved, and never run.
part of state

// ## For every change

fn rules_of_names(before: State, after: State, edit tx: saved_state.Tx) {
  names = after.names
  only_names_self =
    names.all_changes(before.names, (id, earlier, _) => id == tx.user_id and earlier is none)
  kept_naming = tx.keeps_rule(
    "only an admin changes a name, or gives someone else one",
    only_names_self or tx.role >= Role.admin.rank(),
  )
  proved require kept_naming

  kept_names = tx.keeps_rule(
    "nobody is given a name that's someone else's",
    names.all_changes(before.names, (id, _, given) => {
      name = given else return true
      signers.is_free(names, after.register, id, name)
    }),
  )
  proved require kept_names

  kept_legible = tx.keeps_rule(
    "nobody is given a name that doesn't show",
    names.all_new_values(before.names, name => name, name => signers.is_legible(name)),
  )
  proved require kept_legible
}

fn rules_of_history(before: State, after: State, edit tx: saved_state.Tx) {
  (was, now) = (before.register, after.register)
  kept_history =
    tx.keeps_rule("history is never edited or erased", register_rules.keeps_history(was, now))
  proved require kept_history

  kept_order = tx.keeps_rule(
    "the register's dates never run backward",
    after.last_signed == max(before.last_signed, tx.now)
      or (after.last_signed == before.last_signed
        and register_rules.is_signed_with(was, now, none)),
  )
  proved require kept_order
}

// ## For the sample alone

fn rules_of_the_sample(before: State, after: State, edit tx: saved_state.Tx) {
  kept_sample = tx.keeps_rule(
    "only an admin loads the sample, into an empty register",
    tx.role >= Role.admin.rank() and before.register.is_empty(),
  )
  proved require kept_sample

  kept_made_up = tx.keeps_rule(
    "the sample signs in no account's name",
    signers.borrowed_name(after.names, after.register) is none,
  )
  proved require kept_made_up
}

// ## For every change but the sample. A test in state.tests replays its story under these too.

fn rules_of_signing(before: State, after: State, edit tx: saved_state.Tx) {
  (was, now) = (before.register, after.register)
  kept_signatures = tx.keeps_rule(
    "nobody signs in another's name, or for another time",
    register_rules.is_signed_with(was, now, before.signature_if_named(tx)),
  )
  proved require kept_signatures

  if not tx.skips_proof {
    // That's why no change alters what the register gives for an earlier time (past.past_is_fixed).
    proved require past.is_later_work(was, now, max(before.last_signed, tx.now))

    // Nor does any date show part of a change, or a change without those that came before it.
    proved require if past.is_all_signed_by(was, before.last_signed) {
      past.is_all_signed_by(now, after.last_signed) and past.is_never_split(was, now)
    }
  }
}

fn rules_of_who_decides(was: Register, now: Register, edit tx: saved_state.Tx) {
  kept_second_person = tx.keeps_rule(
    "nobody approves their own correction",
    register_rules.has_no_own_approval(was, now),
  )
  proved require kept_second_person

  kept_outsider = tx.keeps_rule(
    "nobody approves a correction that they have amended",
    register_rules.has_no_amenders_approval(was, now),
  )
  proved require kept_outsider

  kept_deciders = tx.keeps_rule(
    "only a reviewer approves or rejects, and only the proposer withdraws",
    register_rules.has_right_deciders(was, now, tx.role),
  )
  proved require kept_deciders
}

fn rules_of_approvals(was: Register, now: Register, edit tx: saved_state.Tx) {
  kept_unchanged = tx.keeps_rule(
    "a correction isn't approved if its bottle has changed",
    register_rules.approves_only_unchanged(was, now),
  )
  proved require kept_unchanged

  kept_as_proposed = tx.keeps_rule(
    "an approval gives the bottle what the proposal last said",
    register_rules.applies_approvals(was, now),
  )
  proved require kept_as_proposed

  kept_bottles = tx.keeps_rule(
    "a bottle changes only when a correction is approved",
    register_rules.changes_only_by_approval(was, now),
  )
  proved require kept_bottles

  kept_reach = tx.keeps_rule(
    "a correction reaches only the descendants whose contents it changes",
    register_rules.reaches_only_descendants(was, now),
  )
  proved require kept_reach

  // That's why a history never names a false ancestor (descent.names_true_ancestor).
  if not tx.skips_proof {
    proved require descent.is_all_handed_down(was, now)
  }
}

fn rules_of_proposals(was: Register, now: Register, edit tx: saved_state.Tx) {
  kept_version = tx.keeps_rule(
    "a proposal is a change to its bottle as that stands",
    register_rules.proposes_from_current(was, now),
  )
  proved require kept_version

  kept_waiting = tx.keeps_rule(
    "an amendment changes a waiting proposal, and leaves it something to correct",
    register_rules.amends_only_waiting(was, now),
  )
  proved require kept_waiting

  kept_amenders = tx.keeps_rule(
    "only the proposer or a reviewer amends",
    register_rules.has_right_amenders(was, now, tx.role),
  )
  proved require kept_amenders
}

fn rules_of_bottles(was: Register, now: Register, edit tx: saved_state.Tx) {
  kept_dates = tx.keeps_rule(
    "a bottle's preparation is given a date that has come, and never loses it",
    register_rules.keeps_dates(was, now, tx.now),
  )
  proved require kept_dates

  kept_first_entries = tx.keeps_rule(
    "a bottle's first entry names no correction",
    register_rules.begins_uncorrected(was, now),
  )
  proved require kept_first_entries

  kept_sources = tx.keeps_rule(
    "no dilution is recorded with dates that clash, or from a discarded bottle",
    register_rules.begins_from_fit_source(was, now),
  )
  proved require kept_sources

  kept_turns = tx.keeps_rule(
    "only a discarded bottle is restored, and only another is discarded",
    register_rules.disposes_in_turn(was, now),
  )
  proved require kept_turns
}
