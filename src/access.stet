// Who may see and do what. The register is a private field of State, so queries and mutations can
// only reach it through these functions, which take someone who is signed in.
part of state

pub fn State.book(self, _reader: User) -> read Register {
  from self

  @register
}

pub fn State.book_to_write(self, _writer: User) -> edit Register {
  from self

  @register
}

// Returns the register for the sample to be written in, and notes that it has been.
pub fn State.book_for_sample(edit self, tx: saved_state.Tx) -> edit Register fails calls.CallError {
  from self

  if @sample_refusal(tx.role) is some(reason) { fail calls.forbidden(reason) }
  @has_sample = true
  @last_signed = @signing_time(tx)
  @register
}

pub fn State.sample_refusal(self, rank: Int) -> Text? {
  if rank < Role.admin.rank() { return "Only an admin can load the sample." }
  if @has_sample or not @register.is_empty() {
    return "The sample can only go into an empty register."
  }

  none
}

// Every way of getting an account asks this first.
pub fn State.check_name(self, user_id: Str, name: UserName) {
  if not signers.is_free(@names, @register, user_id, name) {
    fail calls.invalid("Someone already signs with that name. Add an initial.", field: "name")
  }

  if not signers.is_legible(name) {
    fail calls.invalid("That name has a character that doesn't show. Type it again.", field: "name")
  }
}

pub fn State.check_sample_names(self) {
  if signers.borrowed_name(@names, @register) is some(name) {
    fail calls.invalid("The sample can't be loaded, since it would sign as {name}.")
  }
}

// Signs for whoever is making this change.
pub fn State.sign(edit self, tx: saved_state.Tx) -> Signature {
  @last_signed = @signing_time(tx)
  @signature_if_named(tx) else fail calls.forbidden("Your account has no name to sign with.")
}

// If the server's clock is set back, the register's stands still until that has caught up. A past
// date would otherwise show later work without the earlier work that it rests on.
fn State.signing_time(self, tx: saved_state.Tx) -> Moment { max(@last_signed, tx.now) }

fn State.signature_if_named(self, tx: saved_state.Tx) -> Signature? {
  // The rules and the mutations both call this, so only a claim would notice a mistake in it.
  claim result?.name == @names.row(tx.user_id)
  claim if result is some(signed) {
    signed.user_id == tx.user_id and signed.at == max(@last_signed, tx.now)
  }

  Signature { user_id: tx.user_id, name: try @names.get(tx.user_id), at: @signing_time(tx) }
}

// Signs an amendment, if whoever is making this change may amend that proposal.
pub fn State.sign_amendment(edit self, tx: saved_state.Tx, number: Int) -> Signature {
  if amendment_refusal(tx.user_id, tx.role, @register.correction(number)) is some(reason) {
    fail calls.forbidden(reason)
  }

  @sign(tx)
}

// Returns why someone may not amend this proposal, or none if they may.
pub fn amendment_refusal(user_id: Str, rank: Int, correction: Correction) -> Str? {
  claim (result is none) == (correction.signed.user_id == user_id or rank >= Role.reviewer.rank())

  if correction.signed.user_id == user_id or rank >= Role.reviewer.rank() { return none }
  "Only a reviewer or the person who proposed this can amend it."
}

// Returns a signed decision, if whoever is making this change may give that verdict.
pub fn State.decision(
  edit self,
  tx: saved_state.Tx,
  number: Int,
  verdict: Verdict,
  comment: Comment,
) -> Decision {
  if verdict_refusal(tx.user_id, tx.role, @register, number, verdict) is some(reason) {
    fail calls.forbidden(reason)
  }

  Decision { verdict, comment, signed: @sign(tx) }
}

// Returns why someone may not give this verdict, or none if they may. A correction's screen asks
// this too, so it offers only what the server would allow.
pub fn verdict_refusal(
  user_id: Str,
  rank: Int,
  book: Register,
  number: Int,
  verdict: Verdict,
) -> Str? {
  // The rules in state.stet would hold if everything were refused, so this also says who isn't.
  spec is_own = book.corrections.row(number)?.signed.user_id == user_id
  spec may_review = not is_own and rank >= Role.reviewer.rank()
  claim succeeds == (book.corrections.row(number) is not none)
  claim if succeeds {
    (result is none) == match verdict {
      :withdrawn => is_own
      :rejected => may_review
      :approved => may_review and not book.has_amended(number, user_id)
    }
  }

  verdict_rules(
    verdict,
    is_proposer: book.correction(number).signed.user_id == user_id,
    is_reviewer: rank >= Role.reviewer.rank(),
    is_amender: book.has_amended(number, user_id),
  )
}

// The first row that matches wins.
table verdict_rules(
  verdict: Verdict,
  is_proposer: Bool,
  is_reviewer: Bool,
  is_amender: Bool,
) -> Str? {
  :withdrawn | true  | _     | _    => none
  :withdrawn | false | _     | _    => "Only the person who proposed this can withdraw it."
  _          | true  | _     | _    => "You proposed this, so someone else has to review it."
  _          | false | false | _    => "Only a reviewer can approve or reject a correction."
  :approved  | false | true  | true => "You amended this, so someone else has to approve it."
  _          | false | true  | _    => none
}
