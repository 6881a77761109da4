// Which dates an analyst may give a bottle.
import calls
import time
import ../share/recipe { Day, Recipe }
import ../share/shelf_life { day_text }

// It's already tomorrow in some time zones, but nowhere is it any later.
pub fn is_ahead(prepared_on: Day?, now: Moment) -> Bool {
  // The rules and the mutations both call this, so only a claim would notice a mistake in it.
  claim result == (prepared_on is some(day) and day.day_number() >= time.date(now).day_number() + 2)

  prepared_on is some(day) and time.days_between(time.date(now), day) > 1
}

pub fn check_not_ahead(prepared_on: Day?, now: Moment) {
  if prepared_on is some(day) and is_ahead(day, now) {
    fail calls.invalid("“Prepared on” can't be {day_text(day)}, which hasn't come yet.")
  }
}

// A date that's left as it was isn't checked again, so setting the clock back stops no correction.
pub fn check_not_moved_ahead(entered: Recipe, proposed: Recipe, now: Moment) {
  if proposed.prepared_on != entered.prepared_on { check_not_ahead(proposed.prepared_on, now) }
}

pub fn check_given(recipe: Recipe) {
  if recipe.prepared_on is none {
    fail calls.invalid("Enter the date that it was prepared on.")
  }
}

pub fn check_kept(entered: Recipe, proposed: Recipe) {
  if entered.prepared_on is not none and proposed.prepared_on is none {
    fail calls.invalid("“Prepared on” can be corrected, but not removed.")
  }
}

pub fn check_order(recipe: Recipe) {
  if recipe.prepared_on is some(prepared) and recipe.use_by is some(last) and last < prepared {
    fail calls.invalid("“Use by” can't be before “Prepared on”.")
  }
}
