// The tests behind `State.rules`. Each compares the register before a change with the one after.
import ./register { Bottle, Register, Signature }

pub fn keeps_history(before: Register, after: Register) -> Bool {
  after.bottles.all_changes(before.bottles, (_, was, now) => only_grows(was, now))
}

fn only_grows(was: Bottle?, now: Bottle?) -> Bool {
  earlier = was else return true
  later = now else return false
  earlier.history.size <= later.history.size
    and later.history[..earlier.history.size] == earlier.history
}

// Whether all that the change adds has this signature.
pub fn is_signed_with(before: Register, after: Register, signed: Signature) -> Bool {
  after.bottles.all_changes(before.bottles, (_, was, now) => {
    bottle = now else return true
    bottle.history.size == (was?.history.size else 0) + 1 and bottle.latest().signed == signed
  })
}
