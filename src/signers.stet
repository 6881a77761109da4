// Entries are signed by name, so a reader has to be able to tell any two people apart.
import unicode
import server/account
import server/store
import ./register { Register, Signature }
import ./state { UserName }

// Names that differ only in case, in spacing or in marks that don't show have the same key.
pub fn name_key(name: Str) -> Text {
  shown = unicode.split_where(name, unicode.is_default_ignorable).join("")
  unicode.name_key(unicode.words(shown).join(" "))
}

// Whether every character shows, apart from spaces, which `name_key` doesn't go by.
pub fn is_legible(name: Str) -> Bool { account.is_visible_name(unicode.words(name).join(" ")) }

// Whether no other account has this name, and nobody else has ever signed with it.
pub fn is_free(
  names: store.Table<Text, UserName>,
  book: Register,
  user_id: Str,
  name: Str,
) -> Bool {
  // The rules and the mutations both call this, so only a claim would notice a mistake in it.
  claim if result {
    every other, taken in names.contents() { other == user_id or name_key(taken) != name_key(name) }
  }

  not is_anothers(names, user_id, name_key(name))
    and not is_signed_by_another(signers_in(book), user_id, name)
}

fn is_anothers(names: store.Table<Text, UserName>, user_id: Str, wanted: Str) -> Bool {
  claim result
    == any other, name in names.contents() { other != user_id and name_key(name) == wanted }

  for row in names.all() {
    if row.key() != user_id and name_key(row.value()) == wanted { return true }
  }

  false
}

fn is_signed_by_another(signed: Set<Signer>, user_id: Str, name: Str) -> Bool {
  signed.any(it => it.user_id != user_id and name_key(it.name) == name_key(name))
}

data Signer { user_id: Text, name: Text }

fn Signer.new(signed: Signature) -> Signer { Signer { user_id: signed.user_id, name: signed.name } }

// This reads the whole register, since the sample's people have no accounts.
fn signers_in(book: Register) -> Set<Signer> {
  var found = Set<Signer>()
  for row in book.bottles.all() {
    row.read(bottle => for entry in bottle.history { _ = found.add(Signer(entry.signed)) })
  }

  for row in book.corrections.all() { _ = found.add(Signer(row.value().signed)) }
  for row in book.amendments.all() { _ = found.add(Signer(row.value().signed)) }
  for row in book.decisions.all() { _ = found.add(Signer(row.value().signed)) }
  for row in book.disposals.all() { _ = found.add(Signer(row.value().signed)) }
  found
}

// Returns an account's name that someone else has signed with, if there is one.
pub fn borrowed_name(names: store.Table<Text, UserName>, book: Register) -> Text? {
  signed = signers_in(book)
  for (user_id, name) in names.all().to_list() {
    if is_signed_by_another(signed, user_id, name) { return name }
  }

  none
}
