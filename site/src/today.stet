// Today's date where the reader is. It keeps up with the clock, as a screen may stay open
// overnight.
import locale
import time

pub var date = readers_date()

task keep_up {
  loop {
    await sleep(1m)
    @date = readers_date()
  }
}

fn readers_date() -> time.Date {
  locale.local_date(Clock.now()) else panic("the device's clock is within the calendar's years")
}
