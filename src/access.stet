// Who may see and do what. The register is a private field of State, so queries and mutations can
// only reach it through these functions, which take someone who is signed in.
part of state

pub fn State.book(self, _reader: User) -> read Register {
  from self

  @register
}

pub fn State.book_to_write(self, _writer: User) -> edit Register {
  from self

  @register
}

// Returns the register for the sample to be written in, and notes that it has been.
pub fn State.book_for_sample(edit self, tx: saved_state.Tx) -> edit Register fails calls.CallError {
  from self

  if @sample_refusal(tx.role) is some(reason) { fail calls.forbidden(reason) }
  @has_sample = true
  @last_signed = @signing_time(tx)
  @register
}

pub fn State.sample_refusal(self, rank: Int) -> Text? {
  if rank < Role.admin.rank() { return "Only an admin can load the sample." }
  if @has_sample or not @register.is_empty() {
    return "The sample can only go into an empty register."
  }

  none
}

// Every way of getting an account asks this first.
pub fn State.check_name(self, user_id: Str, name: UserName) {
  if not signers.is_free(@names, @register, user_id, name) {
    fail calls.invalid("Someone already signs with that name. Add an initial.", field: "name")
  }

  if not signers.is_legible(name) {
    fail calls.invalid("That name has a character that doesn't show. Type it again.", field: "name")
  }
}

pub fn State.check_sample_names(self) {
  if signers.borrowed_name(@names, @register) is some(name) {
    fail calls.invalid("The sample can't be loaded, since it would sign as {name}.")
  }
}

// Signs for whoever is making this change.
pub fn State.sign(edit self, tx: saved_state.Tx) -> Signature {
  @last_signed = @signing_time(tx)
  @signature_if_named(tx) else fail calls.forbidden("Your account has no name to sign with.")
}

// If the server's clock is set back, the register's stands still until that has caught up. A past
// date would otherwise show later work without the earlier work that it rests on.
fn State.signing_time(self, tx: saved_state.Tx) -> Moment { max(@last_signed, tx.now) }

fn State.signature_if_named(self, tx: saved_state.Tx) -> Signature? {
  // The rules and the mutations both call this, so only a claim would notice a mistake in it.
  claim result?.name == @names.row(tx.user_id)
  claim if result is some(signed) {
    signed.user_id == tx.user_id and signed.at == max(@last_signed, tx.now)
  }

  Signature { user_id: tx.user_id, name: try @names.get(tx.user_id), at: @signing_time(tx) }
}

// Returns a signed decision, if whoever is making this change may give that verdict.
pub fn State.decision(
  edit self,
  tx: saved_state.Tx,
  number: Int,
  verdict: Verdict,
  comment: Comment,
) -> Decision {
  correction = @register.correction(number)
  if verdict_refusal(tx.user_id, tx.role, correction, verdict) is some(reason) {
    fail calls.forbidden(reason)
  }

  Decision { verdict, comment, signed: @sign(tx) }
}

// Returns why someone may not give this verdict, or none if they may. A correction's screen asks
// this too, so it offers only what the server would allow.
pub fn verdict_refusal(user_id: Str, rank: Int, correction: Correction, verdict: Verdict) -> Str? {
  // The rules in state.stet would hold if everything were refused, so this also says who isn't.
  spec is_own = correction.signed.user_id == user_id
  claim (result is none)
    == if verdict is :withdrawn { is_own } else { not is_own and rank >= Role.reviewer.rank() }

  verdict_rules(
    verdict,
    is_proposer: correction.signed.user_id == user_id,
    is_reviewer: rank >= Role.reviewer.rank(),
  )
}

// The first row that matches wins.
table verdict_rules(verdict: Verdict, is_proposer: Bool, is_reviewer: Bool) -> Str? {
  :withdrawn | true  | _     => none
  :withdrawn | false | _     => "Only the person who proposed this can withdraw it."
  _          | true  | _     => "You proposed this, so someone else has to review it."
  _          | false | false => "Only a reviewer can approve or reject a correction."
  _          | false | true  => none
}
