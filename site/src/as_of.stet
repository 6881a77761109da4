// Choosing a past date to read the register at. It's kept in the address, so it can be shared.
import icons { Icon }
import locale
import time
import ../../src/listing

// With no day, this is the present.
pub data AsOf { day: time.Date?, minute: time.TimeOfDay? }

// Returns when that day or that minute ended, in the reader's time zone.
pub fn AsOf.cutoff(self) -> Moment? {
  day = try @day
  if @minute is some(minute) { return try locale.moment_at(day, minute) + 1m }
  locale.moment_at(try day.plus_days(1), try time.TimeOfDay.read("00:00"))
}

// The link stays at the same date.
pub fn AsOf.bottle_link(self, number: Int) -> Href {
  match (@day, @minute) {
    (none, _) => "/bottles/{number}"
    (some(day), none) => "/bottles/{number}?day={day}"
    (some(day), some(minute)) => "/bottles/{number}?day={day}&minute={minute}"
  }
}

fn AsOf.words(self) -> Text {
  day = @day else return "now"
  if @minute is some(minute) { return "at {locale.time(minute)} on {locale.date(day)}" }
  "at the end of {locale.date(day)}"
}

pub view AsOfPicker(edit day: time.Date?, edit minute: time.TimeOfDay?) {
  <div class="row as-of not-printed">
    <label>"As it stood on" <input type="date" value={edit @day}/></label>
    if @day is not none {
      <label>"at" <input type="time" aria-label="At this time" value={edit @minute}/></label>
    }
  </div>
}

pub view PastBanner(as_of: AsOf, is_answered: Bool, on.leave) {
  live is_over = Server.listing.has_passed(as_of.cutoff())

  if as_of.cutoff() is none { return }
  <div class="notice past row" role="status">
    <Icon name={icons.history}/>
    <p>
      if is_answered { "This is" } else { "Waiting for" }
      " what the register said " <strong>{as_of.words()}</strong>
      " ({locale.zone_name() else "local"} time)."
      if @is_over == false { " That isn't over yet, so it may still change." }
    </p>
    <button class="not-printed" on.click={on.leave()}>"Back to the present"</button>
  </div>
}
