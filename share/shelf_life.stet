// How long a bottle is fit to use.
import time
import ./recipe { Day }

pub table BottleState | label: Str {
  in_use              | "In use"
  expired             | "Expired"
  discarded           | "Discarded"
}

pub fn state_on(day: time.Date, expiry: Day?, is_discarded: Bool) -> BottleState {
  // Nobody is told to use a bottle that's gone or is past its date, or to avoid any other.
  claim (result is :in_use) == (not is_discarded and if expiry is some(last) { day <= last })
  claim (result is :discarded) == is_discarded

  if is_discarded { return :discarded }
  if expiry is some(last) and last < day { :expired } else { :in_use }
}

// With no date, there's no end to it.
pub fn earlier(one: Day?, other: Day?) -> Day? {
  first = one else return other
  if other is some(second) and second < first { second } else { first }
}

// The server writes these dates into its sentences, so the page writes them in the same way.
pub fn day_text(day: time.Date) -> Text { "{day.day} {time.month_names[day.month - 1]} {day.year}" }

pub fn expiry_text(expiry: Day?) -> Text { day_text(expiry else return "none") }
