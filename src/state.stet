// What the server saves, and the rules that it follows. Rows are held in memory, and each change is
// synced to a log on disk before the reply is sent.
part access

import calls
import server/backend { User }
import server/members
import server/saved_state
import server/store
import ./descent
import ./past
import ./register { Comment, Correction, Decision, Register, Signature, Verdict }
import ./register_rules
import ./roles { Role }
import ./signers
import ./soundness { is_in_order, is_sound }

// A form shows the message that follows each `where`.
pub type UserName = Text
  where not it.is_blank() and it.char_count() <= 100, "Enter a name of up to 100 characters."

pub type State {
  // By user id. Others see these, and only admins see email addresses.
  pub names: store.Table<Text, UserName> = store.Table(),
  register: Register = Register {},
  pub readonly has_sample: Bool = false,
  last_signed: Moment = Moment.epoch(),  // Nothing in the register is dated after this.
}

pub State is store.Tables

pub const database = saved_state.Database<State>.new()

// Users sign in with an email address that they've shown is theirs. Their session is in a cookie.
pub const store_options: saved_state.Options = saved_state.Options {
  members: members.Options {
    token_transport: :cookie,
    names: :confirmed_emails,
    // So that an admin who leaves can be removed by another. Any admin can then demote or disable
    // the rest.
    top_role: Role.admin.rank(),
  },
}

pub State is saved_state.Stored {
  keeps_members = true
  keeps_jobs = true
  staff_role = Role.admin.rank()  // The lowest rank for an export that takes `Staff`.

  // This runs after every change, whichever mutation, job or sign-up made it. If a rule is broken,
  // nothing is saved. state.tests breaks each one on purpose.
  fn rules(before: State, after: State, edit tx: saved_state.Tx) {
    // A new table won't compile until it's listed here.
    State { names, register: now, has_sample, last_signed } = after
    was = before.register

    is_admin = tx.role >= Role.admin.rank()
    only_joins =
      names.all_changes(before.names, (id, earlier, _) => id == tx.user_id and earlier is none)
    kept_naming = tx.keeps_rule(
      "only an admin changes a name, or gives someone else one",
      only_joins or is_admin,
    )
    proved require kept_naming

    kept_names = tx.keeps_rule(
      "nobody is given a name that's someone else's",
      names.all_changes(before.names, (id, _, given) => {
        name = given else return true
        signers.is_free(names, now, id, name)
      }),
    )
    proved require kept_names

    kept_legible = tx.keeps_rule(
      "nobody is given a name that doesn't show",
      names.all_new_values(before.names, name => name, name => signers.is_legible(name)),
    )
    proved require kept_legible

    kept_history =
      tx.keeps_rule("history is never edited or erased", register_rules.keeps_history(was, now))
    proved require kept_history

    kept_order = tx.keeps_rule(
      "the register's dates never run backward",
      last_signed == max(before.last_signed, tx.now)
        or (last_signed == before.last_signed and register_rules.is_signed_with(was, now, none)),
    )
    proved require kept_order

    // No change leaves a descendant behind. `invariants` also tests this as the server runs.
    if not tx.skips_proof {
      proved require if is_sound(was) { is_sound(now) }

      // Nor does any save a recipe that would stop a later approval.
      proved require if is_in_order(was) { is_in_order(now) }
    }

    // The sample is two months of made-up people's work in one change, so the rules below can't
    // apply to it.
    if has_sample != before.has_sample {
      kept_sample = tx.keeps_rule(
        "only an admin loads the sample, into an empty register",
        is_admin and was.is_empty(),
      )
      proved require kept_sample

      kept_made_up = tx.keeps_rule(
        "the sample signs in no account's name",
        signers.borrowed_name(names, now) is none,
      )
      proved require kept_made_up
      return
    }

    kept_signatures = tx.keeps_rule(
      "nobody signs in another's name, or for another time",
      register_rules.is_signed_with(was, now, before.signature_if_named(tx)),
    )
    proved require kept_signatures

    // That's why no change alters what the register gives for an earlier time (past.past_is_fixed).
    if not tx.skips_proof {
      proved require past.is_later_work(was, now, max(before.last_signed, tx.now))

      // Nor does any date show part of a change, or a change without those that came before it.
      proved require if past.is_all_signed_by(was, before.last_signed) {
        past.is_all_signed_by(now, last_signed) and past.is_never_split(was, now)
      }
    }

    kept_second_person = tx.keeps_rule(
      "nobody approves their own correction",
      register_rules.has_no_own_approval(was, now),
    )
    proved require kept_second_person

    kept_outsider = tx.keeps_rule(
      "nobody approves a correction that they have amended",
      register_rules.has_no_amenders_approval(was, now),
    )
    proved require kept_outsider

    kept_deciders = tx.keeps_rule(
      "only a reviewer approves or rejects, and only the proposer withdraws",
      register_rules.has_right_deciders(was, now, tx.role),
    )
    proved require kept_deciders

    kept_version = tx.keeps_rule(
      "a proposal is a change to its bottle as that stands",
      register_rules.proposes_from_current(was, now),
    )
    proved require kept_version

    kept_waiting = tx.keeps_rule(
      "an amendment changes a waiting proposal, and leaves it something to correct",
      register_rules.amends_only_waiting(was, now),
    )
    proved require kept_waiting

    kept_amenders = tx.keeps_rule(
      "only the proposer or a reviewer amends",
      register_rules.has_right_amenders(was, now, tx.role),
    )
    proved require kept_amenders

    kept_dates = tx.keeps_rule(
      "a bottle's preparation is given a date that has come, and never loses it",
      register_rules.keeps_dates(was, now, tx.now),
    )
    proved require kept_dates

    kept_unchanged = tx.keeps_rule(
      "a correction isn't approved if its bottle has changed",
      register_rules.approves_only_unchanged(was, now),
    )
    proved require kept_unchanged

    kept_as_proposed = tx.keeps_rule(
      "an approval gives the bottle what the proposal last said",
      register_rules.applies_approvals(was, now),
    )
    proved require kept_as_proposed

    kept_bottles = tx.keeps_rule(
      "a bottle changes only when a correction is approved",
      register_rules.changes_only_by_approval(was, now),
    )
    proved require kept_bottles

    kept_reach = tx.keeps_rule(
      "a correction reaches only the descendants whose contents it changes",
      register_rules.reaches_only_descendants(was, now),
    )
    proved require kept_reach

    // That's why a history never names a false ancestor (descent.names_true_ancestor).
    if not tx.skips_proof {
      proved require descent.is_all_handed_down(was, now)
    }

    kept_first_entries = tx.keeps_rule(
      "a bottle's first entry names no correction",
      register_rules.begins_uncorrected(was, now),
    )
    proved require kept_first_entries

    kept_sources = tx.keeps_rule(
      "no dilution is recorded with dates that clash, or from a discarded bottle",
      register_rules.begins_from_fit_source(was, now),
    )
    proved require kept_sources

    kept_turns = tx.keeps_rule(
      "only a discarded bottle is restored, and only another is discarded",
      register_rules.disposes_in_turn(was, now),
    )
    proved require kept_turns
  }

  // This runs after every change too, and a new release tests it on all of the saved rows.
  fn invariants(before: State, after: State, edit checks: saved_state.Checks) {
    checks.guard_rule(
      "every concentration and expiry follows from its weighing or its source",
      register_rules.contents_follow(before.register, after.register),
    )
  }
}
