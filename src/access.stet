// Who may see and do what. The register is a private field of State, so queries and mutations can
// only reach it through these functions, which take someone who is signed in.
part of state

pub fn State.book(self, _reader: User) -> read Register {
  from self

  @register
}

pub fn State.book_to_write(self, _writer: User) -> edit Register {
  from self

  @register
}

// Signs for whoever is making this change.
pub fn State.signature(self, tx: saved_state.Tx) -> Signature {
  Signature { user_id: tx.user_id, name: @names.get(tx.user_id) else "", at: tx.now }
}
