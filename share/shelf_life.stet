// How long a bottle is fit to use.
import time

// The server writes these dates into its sentences, so the page writes them in the same way.
pub fn day_text(day: time.Date) -> Text { "{day.day} {time.month_names[day.month - 1]} {day.year}" }
