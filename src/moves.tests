// What random histories are made of. There are few names and substances, so that they often recur.
import ../share/recipe { Milliliters, Percent, Recipe, Unit, Weighing }
import ./fixtures { dilution, march, stock }
import ./register { Act, Verdict }

pub type Pick = Int where 0 <= it <= 20
pub type Amount = Int where 20 <= it <= 99
pub type Making = weigh(is_quinine: Bool, purity: Amount) | dilute(Pick, Amount)

// There are few days too, so that dates often tie.
pub type DayInMarch = Int where 1 <= it <= 4

// `swap_substance` leaves every concentration as it is.
pub type Tweak =
  | remake(Making)
  | swap_substance
  | rename(Pick)
  | show_in(Unit)
  | use_by(DayInMarch?)
  | prepared_on(DayInMarch)

// `correct` is a proposal that's approved at once, so that more bottles get long histories.
pub type Move =
  | record(Making)
  | propose(Pick, Tweak)
  | amend(Pick, Tweak)
  | decide(Pick, Verdict)
  | correct(Pick, Tweak)
  | dispose(Pick, Act)

pub fn recipe_for(number: Int, making: Making) -> Recipe {
  match making {
    :dilute(pick, aliquot) if number > 1 =>
      dilution(number - 1 - pick % (number - 1), Milliliters(aliquot), 100)
    :dilute(_, purity) | :weigh(false, purity) => stock(purity: Percent(purity))
    :weigh(true, purity) => with_other_substance(stock(purity: Percent(purity)))
  }
}

// A date that would cross the bottle's other date takes that along with it.
pub fn tweaked(number: Int, entered: Recipe, tweak: Tweak) -> Recipe {
  match tweak {
    :remake(making) => recipe_for(number, making)
    :swap_substance => with_other_substance(entered)
    :rename(pick) => Recipe { ..entered, name: "Batch {pick % 2}" }
    :show_in(unit) => Recipe { ..entered, unit }
    :use_by(none) => Recipe { ..entered, use_by: none }
    :use_by(some(day)) => {
      Recipe {
        ..entered,
        use_by: march(day),
        prepared_on: entered.prepared_on.map(it => min(it, march(day))),
      }
    }
    :prepared_on(day) => {
      Recipe {
        ..entered,
        prepared_on: march(day),
        use_by: entered.use_by.map(it => max(it, march(day))),
      }
    }
  }
}

fn with_other_substance(entered: Recipe) -> Recipe {
  :weighing(weighing) = entered.method else return entered
  substance = if weighing.substance == "Caffeine" { "Quinine" } else { "Caffeine" }
  Recipe { ..entered, method: :weighing(Weighing { ..weighing, substance }) }
}
