// How things are numbered on labels and in the register.

pub fn bottle(number: Int) -> Text { "B-{number.zero_pad(3)}" }
pub fn correction(number: Int) -> Text { "C-{number.zero_pad(3)}" }
