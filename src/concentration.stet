// Working out a concentration, and writing it down. The arithmetic is on whole numbers, so a figure
// that comes out exactly by hand comes out exactly here.
import ../share/recipe { Mass, Purity, Unit, Volume }

pub type MilligramsPerLiter = Decimal(12)
pub type Concentration = MilligramsPerLiter where 0 <= it <= 2_000_000

const significant_figures = 5

// Below this, too few digits are kept to show five that can be trusted.
const least_shown: Concentration = 0.000_000_1
pub const least_shown_text = "0.1 ng/L"

// No flask holds more than 2,000 mg for each mL, so that much is a slip in the units.
pub fn fits_flask(mass: Mass, volume: Volume) -> Bool { mass.units <= 200 * volume.units }

pub fn of_weighing(mass: Mass, purity: Purity, volume: Volume) -> Concentration {
  require fits_flask(mass, volume)

  // The power of ten makes up for the units and the decimal places of all four figures.
  amount = i128(mass.units) * i128(purity.units) * 100_000_000_000
  MilligramsPerLiter.units(Int(nearest_quotient(amount, i128(volume.units))))
}

pub fn of_dilution(source: Concentration, aliquot: Volume, volume: Volume) -> Concentration {
  require aliquot < volume

  // Diluting never makes a solution stronger.
  claim result <= source

  amount = i128(source.units) * i128(aliquot.units)
  MilligramsPerLiter.units(Int(nearest_quotient(amount, i128(volume.units))))
}

// Halves are rounded up.
fn nearest_quotient(dividend: i128, divisor: i128) -> i128 {
  (2 * dividend + divisor) / (2 * divisor)
}

pub fn is_trace(value: Concentration) -> Bool { value < least_shown }

// Gives five significant figures, as in "996.99 mg/L".
pub fn text(value: Concentration, unit: Unit) -> Text { text_to(significant_figures, value, unit) }

// Gives both the fewest figures, from five, that tell them apart. That goes by value, since
// 100.00 mg/L and 0.10000 g/L show no difference either.
pub fn texts_apart(was: (Concentration, Unit), now: (Concentration, Unit)) -> (Text, Text) {
  require was.0 != now.0

  var count = significant_figures
  if not is_trace(was.0) and not is_trace(now.0) {
    while leading_figures(was.0.units, count) == leading_figures(now.0.units, count) { count += 1 }
  }

  (text_to(count, was.0, was.1), text_to(count, now.0, now.1))
}

fn text_to(count: Int, value: Concentration, unit: Unit) -> Text {
  if is_trace(value) { return "< {least_shown_text}" }
  (figures, dropped) = leading_figures(value.units, count)
  places = MilligramsPerLiter.places + unit.power - dropped
  "{with_places(figures, places)} {unit.symbol}"
}

// Rounds a number to `count` figures, and also returns how many digits that dropped.
fn leading_figures(number: Int, count: Int) -> (Int, Int) {
  dropped = "{number}".size - count
  figures = Int(nearest_quotient(i128(number), i128(Int(10).pow(dropped))))

  // Rounding 99,999.5 up gives one figure too many.
  if "{figures}".size > count { (figures / 10, dropped + 1) } else { (figures, dropped) }
}

fn with_places(figures: Int, places: Int) -> Text {
  scale = Int(10).pow(places.abs())
  if places <= 0 { return "{figures * scale}" }
  "{figures / scale}.{(figures % scale).zero_pad(places)}"
}

// Gives the change as a percentage of the earlier value, as in "−4.52 %".
pub fn change_text(was: Concentration, now: Concentration) -> Text {
  if was == now { return "none" }
  if is_trace(was) { return "—" }
  percent = ((F64(now) - F64(was)) / F64(was) * 100.0).abs()
  if percent < 0.01 { return "< 0.01 %" }
  "{if now > was { "+" } else { "−" }}{percent.to_fixed(2)} %"
}
