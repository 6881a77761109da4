// The sample: two months in a laboratory that tests drinking water. Its people are made up.
import ../share/recipe { Dilution, Mass, Name, Purity, Recipe, Unit, Volume, Weighing }
import ./register { Comment, Reason, Signature, Verdict }

pub table Person | full_name: Str {
  priya          | "Priya Nair"
  tomas          | "Tomás Ortega"
  hannah         | "Hannah Weiss"
  grace          | "Grace Okafor"
  martin         | "Martin Lindqvist"
}

// No account's id begins with this. It's in saved registers, so it mustn't change.
const id_prefix = "sample "

pub fn Person.user_id(self) -> Text { "{id_prefix}{@name}" }
pub fn is_made_up(signed: Signature) -> Bool { signed.user_id.starts_with(id_prefix) }

// A bottle is prepared on the day that it's recorded, and `keeps_days` gives its "Use by". No
// proposal changes those dates.
pub type Deed =
  | records(recipe: Recipe, keeps_days: Int?)
  | proposes(bottle: Int, recipe: Recipe, reason: Reason)
  | decides(correction: Int, verdict: Verdict, comment: Comment)
  | discards(bottle: Int, reason: Reason)

pub data Step { days_ago: Int, person: Person, deed: Deed }

pub fn steps() -> List<Step> { first_bottles() + first_corrections() + recent_weeks() }

// These are bottles 1 to 10.
fn first_bottles() -> List<Step> {
  [
    step(63, :priya, :records(caffeine(99.5), 365)),
    step(63, :priya, :records(diluted("Caffeine intermediate", 1, 10, 100), none)),
    step(62, :tomas, :records(diluted("Calibration level 1", 2, 1, 100), none)),
    step(62, :tomas, :records(diluted("Calibration level 2", 2, 5, 100), none)),
    step(62, :tomas, :records(diluted("Calibration level 3", 2, 10, 100), none)),
    step(55, :hannah, :records(atrazine(98.9), 180)),
    step(55, :hannah, :records(diluted("Atrazine intermediate", 6, 1, 100), none)),
    step(54, :hannah, :records(diluted("Atrazine spike", 7, 1, 100, :ug_per_l), 90)),
    step(50, :tomas, :records(diluted("Atrazine limit check", 8, 0.1, 100, :ng_per_l), none)),
    step(48, :priya, :records(diluted("Caffeine limit check", 3, 5, 100, :ug_per_l), 7)),
  ]
}

// These are bottles 11 to 13, and corrections 1 to 3.
fn first_corrections() -> List<Step> {
  swapped = "The certificate for lot BCCK4418 gives 95.9 %. I swapped two digits."
  [
    step(42, :priya, :proposes(1, caffeine(95.9), swapped)),
    step(41, :grace, :decides(1, :approved, "Checked against the certificate.")),
    step(35, :tomas, :records(phthalate(2125.4), none)),
    step(35, :tomas, :records(diluted("TOC calibration", 11, 10, 100), none)),
    step(34, :hannah, :records(diluted("TOC daily check", 12, 10, 100), 1)),
    step(
      28,
      :hannah,
      :proposes(12, diluted("TOC calibration", 11, 10, 200), "It's in a 200 mL flask."),
    ),
    step(27, :martin, :decides(2, :approved, "I've seen the flask.")),
    step(21, :priya, :proposes(11, phthalate(2152.4), "The notebook seems to say 2152.4 mg.")),
    step(20, :grace, :decides(3, :rejected, "The balance's printout says 2125.4 mg, as entered.")),
  ]
}

// These are bottles 14 to 17, and corrections 4 to 6. The fifth puts the fourth out of date.
fn recent_weeks() -> List<Step> {
  reissued = "The supplier has reissued the certificate for lot G1207734, with a purity of 97.6 %."
  [
    step(14, :hannah, :records(ibuprofen(50.6), 90)),
    step(14, :hannah, :records(diluted("Ibuprofen intermediate", 14, 2, 100), none)),
    step(13, :priya, :records(diluted("Ibuprofen control", 15, 0.5, 100, :ug_per_l), none)),
    step(
      8,
      :tomas,
      :proposes(
        15,
        diluted("Ibuprofen intermediate", 14, 2.5, 100),
        "The 2.5 mL pipette was used.",
      ),
    ),
    step(
      7,
      :hannah,
      :proposes(14, ibuprofen(50.06), "I dropped a zero from the balance's printout."),
    ),
    step(6, :martin, :decides(5, :approved, "")),
    step(5, :hannah, :discards(8, "Used up.")),
    step(2, :hannah, :proposes(6, atrazine(97.6), reissued)),
    step(1, :tomas, :records(diluted("Atrazine control", 7, 0.5, 100, :ug_per_l), 30)),
  ]
}

fn step(days_ago: Int, person: Person, deed: Deed) -> Step { Step { days_ago, person, deed } }

fn caffeine(purity: Purity) -> Recipe {
  weighing = Weighing { substance: "Caffeine", lot: "BCCK4418", mass: 100.2, purity }
  weighed("Caffeine stock", weighing, 100, "Methanol", "PN-7, page 12")
}

fn atrazine(purity: Purity) -> Recipe {
  weighing = Weighing { substance: "Atrazine", lot: "G1207734", mass: 25.13, purity }
  weighed("Atrazine stock", weighing, 25, "Acetonitrile", "HW-3, page 40")
}

fn phthalate(mass: Mass) -> Recipe {
  weighing = Weighing {
    substance: "Potassium hydrogen phthalate",
    lot: "A0429",
    mass,
    purity: 99.95,
  }

  weighed("TOC stock", weighing, 1000, "Water", "TO-5, page 8")
}

fn ibuprofen(mass: Mass) -> Recipe {
  weighing = Weighing { substance: "Ibuprofen", lot: "LRAD1162", mass, purity: 99.7 }
  weighed("Ibuprofen stock", weighing, 50, "Methanol", "HW-3, page 71")
}

fn weighed(
  name: Name,
  weighing: Weighing,
  volume: Volume,
  solvent: Name,
  notebook: Name,
) -> Recipe {
  Recipe { name, method: :weighing(weighing), volume, solvent, notebook }
}

fn diluted(
  name: Name,
  source: Int,
  aliquot: Volume,
  volume: Volume,
  unit: Unit = :mg_per_l,
) -> Recipe {
  Recipe { name, method: :dilution(Dilution { source, aliquot }), volume, solvent: "Water", unit }
}
