import ../share/recipe { Dilution, Method, Unit, Weighing }
import ./concentration { MilligramsPerLiter }
import ./fixtures { signed_by, stock, two_families }
import ./ledger
import ./register { Contents }

// Each of these takes just one field from `other`.
fn near_copies(recipe: Recipe, other: Recipe) -> List<Recipe> {
  methods: List<Method> = match (recipe.method, other.method) {
    (:weighing(own), :weighing(new)) => [
      :weighing(Weighing { ..own, substance: new.substance }),
      :weighing(Weighing { ..own, lot: new.lot }),
      :weighing(Weighing { ..own, mass: new.mass }),
      :weighing(Weighing { ..own, purity: new.purity }),
    ]
    (:dilution(own), :dilution(new)) => [
      :dilution(Dilution { ..own, source: new.source }),
      :dilution(Dilution { ..own, aliquot: new.aliquot }),
    ]
    else => [other.method]
  }

  methods.map(method => Recipe { ..recipe, method }) + [
    Recipe { ..recipe, name: other.name },
    Recipe { ..recipe, volume: other.volume },
    Recipe { ..recipe, solvent: other.solvent },
    Recipe { ..recipe, unit: other.unit },
    Recipe { ..recipe, notebook: other.notebook },
    Recipe { ..recipe, prepared_on: other.prepared_on },
    Recipe { ..recipe, use_by: other.use_by },
  ]
}

test "a reviewer is shown a change to any field" (entered: Recipe, other: Recipe) {
  for changed in near_copies(entered, other) {
    expect typed_differences(entered, changed).is_empty() == (entered == changed)
  }
}

type Piece = Text where it.size <= 20

test "no field is saved with a mark that reverses what follows it" (start: Piece, end: Piece) {
  typed: Text = "{start}\u{202e}{end}"
  weighing = Weighing { substance: typed, lot: typed, mass: 1, purity: 1 }
  marked = Recipe {
    ..stock(),
    name: typed,
    method: :weighing(weighing),
    solvent: typed,
    notebook: typed,
  }

  var book = two_families()
  bottle = ledger.record(edit book, marked, signed_by("ann"))
  correction = ledger.propose(edit book, 1, marked, "Misread", signed_by("ann"))
  saved = facts(book.bottle(bottle).latest().recipe) + facts(book.correction(correction).recipe)
  expect saved.filter(it => it.value.contains("\u{202e}")).map(it => it.label) == []
}

// ## Two concentrations. These count in the last digit that's kept, which is 10⁻¹² mg/L.

const least_figure = 100_000  // 0.1 ng/L

fn entry_of(units: Int, unit: Unit) -> Entry {
  contents = Contents { substance: "Caffeine", concentration: MilligramsPerLiter.units(units) }
  Entry { recipe: Recipe { ..stock(), unit }, contents, signed: signed_by("ann") }
}

// Rounds as one would by hand, going by the first digit that's dropped.
fn rounded(units: Int, count: Int) -> Int {
  digits = "{units}"
  kept = digits[..count].to_int() else panic("digits")
  is_up = count < digits.size and digits[count] >= '5'
  (if is_up { kept + 1 } else { kept }) * Int(10).pow(digits.size - count)
}

// Checks that this is the value to that many figures. A whole number may end in zeros beyond those.
fn expect_written(written: Str, units: Int, unit: Unit, count: Int) {
  if units < least_figure {
    expect written == "< 0.1 ng/L"
    return
  }

  figure = written.strip_suffix(" {unit.symbol}") else panic("a unit")
  digits = figure.replace(".", "").to_int() else panic("a figure")
  places = figure.cut('.').1?.size else 0
  expect digits * Int(10).pow(12 + unit.power - places) == rounded(units, count)
  expect "{digits}".size == count or (places == 0 and "{digits}".size > count)
}

fn expect_told_apart(was: Int, now: Int, was_in: Unit, now_in: Unit) {
  found = differences(entry_of(was, was_in), entry_of(now, now_in))
    .filter(it => it.label == "Concentration")
  expect found.is_empty() == (was == now)
  [shown] = found else return
  expect shown.was != (shown.in_words else shown.now)
  expect (shown.in_words is not none) == (max(was, now) < least_figure)
  if max(was, now) < least_figure {
    expect shown.was == "< 0.1 ng/L" and shown.now == "< 0.1 ng/L"
    expect sentences(found) == "Concentration changed and is still below 0.1 ng/L."
    return
  }

  var count = 5
  while min(was, now) >= least_figure and rounded(was, count) == rounded(now, count) { count += 1 }
  expect_written(shown.was, was, was_in, count)
  expect_written(shown.now, now, now_in, count)
}

type Leading = Int where 1 <= it <= 1_999_999
type Zeros = Int where 0 <= it <= 12
type Nudge = Int where -9 <= it <= 9

// Both are near a round number, where halves and carries are.
test "two concentrations get the fewest figures, from five, that tell them apart" (
  leading: Leading,
  zeros: Zeros,
  nudges: (Nudge, Nudge),
  nudged_digit: Zeros,
  units: (Unit, Unit),
) {
  middle = leading * Int(10).pow(zeros)
  step = Int(10).pow(nudged_digit % max(zeros, 1))
  (was, now) = ((middle + nudges.0 * step).abs(), (middle + nudges.1 * step).abs())
  expect_told_apart(was, now, units.0, each(units.0, units.1))
}

test "so do neighbors at each power of ten, from nothing up to the strongest" {
  for power in 0..=18 {
    edge = Int(10).pow(power)
    for was in [edge - 1, edge, 2 * edge - 1] {
      for unit in Unit.all { expect_told_apart(was, was + 1, unit, :mg_per_l) }
    }
  }
}
