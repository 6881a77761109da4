// What an analyst writes down about a bottle. A form shows the message that follows each `where`.
import time
import unicode

pub type Name = Text
  where not it.is_blank() and it.char_count() <= 80, "Enter a name of up to 80 characters."

pub type Reference = Text where it.char_count() <= 80, "Keep this to 80 characters."

pub type Milligrams = Decimal(3)
pub type Milliliters = Decimal(4)
pub type Percent = Decimal(3)

pub type Mass = Milligrams where 0 < it <= 1_000_000, "Enter a mass above 0, up to 1,000,000 mg."
pub type Volume = Milliliters where 0 < it <= 100_000, "Enter a volume above 0, up to 100,000 mL."
pub type Purity = Percent where 0 < it <= 100, "Enter a purity above 0, up to 100 %."

pub type Day = time.Date where 2000 <= it.year <= 2099, "Enter a date from 2000 to 2099."

// The unit that a bottle's concentration is shown in. One of it is 10 to this `power` of mg/L.
pub table Unit | symbol: Str | power: Int {
  g_per_l      | "g/L"       | 3
  mg_per_l     | "mg/L"      | 0
  ug_per_l     | "µg/L"      | -3
  ng_per_l     | "ng/L"      | -6
  mg_per_ml    | "mg/mL"     | 3
  ug_per_ml    | "µg/mL"     | 0
  ng_per_ml    | "ng/mL"     | -3
}

pub data Weighing { substance: Name, lot: Reference = "", mass: Mass, purity: Purity }

// `source` is the number of the bottle that the aliquot was taken from.
pub data Dilution { source: Int, aliquot: Volume }

pub type Method = weighing(Weighing) | dilution(Dilution)

// `volume` is what the flask was made up to, and `notebook` says where the work is written up.
// Only a bottle from before the register kept dates has no `prepared_on`.
pub data Recipe {
  name: Name,
  method: Method,
  volume: Volume,
  solvent: Name,
  unit: Unit = :mg_per_l,
  notebook: Reference = "",
  prepared_on: Day? = none,
  use_by: Day? = none,
}

pub fn Recipe.source(self) -> Int? {
  if @method is :dilution(dilution) { dilution.source } else { none }
}

pub fn Recipe.tidied(self) -> Recipe {
  method: Method = match @method {
    :weighing(it) => :weighing(Weighing { ..it, substance: tidy(it.substance), lot: tidy(it.lot) })
    :dilution(it) => :dilution(it)
  }

  Recipe { ..self, method, name: tidy(@name), solvent: tidy(@solvent), notebook: tidy(@notebook) }
}

// A stray space would count as a difference that nobody could see. A right-to-left override would
// turn the figures that follow it backward, so it becomes a mark that shows.
fn tidy(typed: Str) -> Text { unicode.trim(typed).replace("\u{202e}", "\u{fffd}") }
