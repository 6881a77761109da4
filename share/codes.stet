// How things are numbered on labels and in the register.
import unicode

pub fn bottle(number: Int) -> Text { "B-{number.zero_pad(3)}" }
pub fn correction(number: Int) -> Text { "C-{number.zero_pad(3)}" }

// Returns the number, if this is a bottle's whole code, in capitals or not.
pub fn bottle_number(typed: Str) -> Int? {
  code = unicode.trim(typed)
  number = try code.cut('-').1?.parse_digits(10)
  if bottle(number).equals_no_case_ascii(code) { number } else { none }
}
