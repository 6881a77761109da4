// How an amount is written, in the register and in its forms.

// Drops the zeros at the end of a Decimal's text, so that 100.200 reads as 100.2.
pub fn without_end_zeros(written: Str) -> Text {
  var digits: Text = written
  while digits.has('.') and (digits.ends_with("0") or digits.ends_with(".")) {
    digits.truncate(digits.size - 1)
  }

  digits
}
