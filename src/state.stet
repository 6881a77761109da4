// What the server saves, and the rules that it follows. Rows are held in memory, and each change is
// synced to a log on disk before the reply is sent.
part access
part rules

import calls
import server/backend { User }
import server/members
import server/saved_state
import server/store
import ./descent
import ./past
import ./register { Comment, Correction, Decision, Register, Signature, Verdict }
import ./register_rules
import ./roles { Role }
import ./signers
import ./soundness { is_in_order, is_sound }

// A form shows the message that follows each `where`.
pub type UserName = Text
  where not it.is_blank() and it.char_count() <= 100, "Enter a name of up to 100 characters."

pub type State {
  // By user id. Others see these, and only admins see email addresses.
  pub names: store.Table<Text, UserName> = store.Table(),
  register: Register = Register {},
  pub readonly has_sample: Bool = false,
  last_signed: Moment = Moment.epoch(),  // Nothing in the register is dated after this.
}

pub State is store.Tables

pub const database = saved_state.Database<State>.new()

// Users sign in with an email address that they've shown is theirs. Their session is in a cookie.
pub const store_options: saved_state.Options = saved_state.Options {
  members: members.Options {
    token_transport: :cookie,
    names: :confirmed_emails,
    // So that an admin who leaves can be removed by another. Any admin can then demote or disable
    // the rest.
    top_role: Role.admin.rank(),
  },
}

pub State is saved_state.Stored {
  keeps_members = true
  keeps_jobs = true
  staff_role = Role.admin.rank()  // The lowest rank for an export that takes `Staff`.

  // This runs after every change, whichever mutation or job made it. If a rule is broken, nothing
  // is saved. The rules are in rules.stet, and state.tests breaks each one on purpose.
  fn rules(before: State, after: State, edit tx: saved_state.Tx) {
    // A new table won't compile until it's listed here.
    State { names: _, register: now, has_sample, last_signed: _ } = after
    was = before.register

    // These bind every change, including the one that loads the sample.
    rules_of_names(before, after, edit tx)
    rules_of_history(before, after, edit tx)

    // So do these. They have to stay in this function: with no `proved require` of its own, it
    // would have to prove its helpers' for any two states, and not just for the changes that are
    // made.
    if not tx.skips_proof {
      // No change leaves a descendant behind. `invariants` also tests this as the server runs.
      proved require if is_sound(was) { is_sound(now) }

      // Nor does any save a recipe that would stop a later approval.
      proved require if is_in_order(was) { is_in_order(now) }
    }

    // The sample is two months of made-up people's work in one change, so it has rules of its own
    // in place of those for real work.
    if has_sample != before.has_sample {
      rules_of_the_sample(before, after, edit tx)
    } else {
      rules_of_signing(before, after, edit tx)
      rules_of_who_decides(was, now, edit tx)
      rules_of_approvals(was, now, edit tx)
      rules_of_proposals(was, now, edit tx)
      rules_of_bottles(was, now, edit tx)
    }
  }

  // This runs after every change too, and a new release tests it on all of the saved rows.
  fn invariants(before: State, after: State, edit checks: saved_state.Checks) {
    checks.guard_rule(
      "every concentration and expiry follows from its weighing or its source",
      register_rules.contents_follow(before.register, after.register),
    )
  }
}
