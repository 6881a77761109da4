// How things are numbered on labels and in the register.

pub fn bottle(number: Int) -> Text { "B-{number.zero_pad(3)}" }
