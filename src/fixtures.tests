// Recipes and signatures that the tests share.
import time
import ../share/recipe { Day, Dilution, Mass, Method, Name, Purity, Recipe, Volume, Weighing }
import ./ledger
import ./register { Register, Signature }

// A scene starts on this day.
pub const march_first = march(1)
pub const noon = march_first.start_of_day() + 12h

pub const april_end = day("2027-04-30")
pub const june_end = day("2027-06-30")

pub fn day(text: Str) -> Day {
  Day.of(time.Date.parse(text) else panic("a date")) else panic("in range")
}

pub fn march(number: Int) -> Day { day("2027-03-{number.zero_pad(2)}") }

pub fn signed_by(name: Str, at: Moment = noon) -> Signature {
  Signature { user_id: name, name, at }
}

pub fn weighing(substance: Name, mass: Mass, purity: Purity, volume: Volume) -> Recipe {
  Recipe {
    name: "Stock",
    method: :weighing(Weighing { substance, mass, purity }),
    volume,
    solvent: "Methanol",
    prepared_on: march_first,
  }
}

// The stock that most tests use, which has a lot. With the defaults, it comes to 996.99 mg/L.
pub fn stock(purity: Purity = 99.5, mass: Mass = 100.2, use_by: Day? = none) -> Recipe {
  Recipe {
    name: "Caffeine stock",
    method: :weighing(Weighing { substance: "Caffeine", lot: "K-77", mass, purity }),
    volume: 100,
    solvent: "Methanol",
    prepared_on: march_first,
    use_by,
  }
}

pub fn dilution(
  source: Int,
  aliquot: Volume,
  volume: Volume,
  name: Name = "Dilution",
  prepared_on: Day = march_first,
  use_by: Day? = none,
) -> Recipe {
  method = Method.dilution(Dilution { source, aliquot })
  Recipe { name, method, volume, solvent: "Water", prepared_on, use_by }
}

// Two families whose numbers are interleaved:
//
//     1 Caffeine stock, 996.99 mg/L          2 Quinine stock, 500 mg/L
//       3 Intermediate, 99.699 mg/L            4 Quinine check, 5 mg/L
//         5 Working standard, 4.98495 mg/L
//       6 Spike, 19.9398 mg/L
pub fn six_recipes() -> List<Recipe> {
  [
    stock(),
    Recipe { ..weighing("Quinine", 25, 100, 50), name: "Quinine stock", solvent: "Ethanol" },
    dilution(1, 10, 100, name: "Intermediate"),
    Recipe { ..dilution(2, 1, 100, name: "Quinine check"), unit: :ug_per_l },
    dilution(3, 2.5, 50, name: "Working standard"),
    dilution(1, 0.5, 25, name: "Spike"),
  ]
}

pub fn two_families() -> Register {
  var book = Register {}
  for recipe in six_recipes() { _ = ledger.record(edit book, recipe, signed_by("ann")) }
  book
}
