// The ticket's cases for shelf life. Each begins where the one before it ended.
import test_tabs { BrowserTab, css, wait }
import server/scenarios { TestClient }
import ../share/recipe { Day, Recipe, Volume }
import ./bottles
import ./fixtures { day, dilution, march, stock }
import ./main { play }
import ./people { invited }
import ./scenes { concentrations, deciding, proposal, reviewer, rows }

with scenarios, test_tabs

data Lab { ann: TestClient, bo: TestClient }

fn Lab.record(self, recipe: Recipe) -> Int { @ann.send(Server.bottles.record(recipe)) }
fn Lab.recipe(self, number: Int) -> Recipe { @ann.send(Server.bottles.page(number)).recipe }
fn Lab.approve(self, number: Int) { @bo.send(deciding(@bo, number, :approved)) }

fn made(source: Int, aliquot: Volume, volume: Volume, prepared_on: Day, use_by: Day?) -> Recipe {
  Recipe { ..dilution(source, aliquot, volume), prepared_on, use_by }
}

// Returns what each of these bottles' pages has in one place.
fn on_pages(tab: BrowserTab, numbers: [Int], selector: Str) -> List<Text> {
  numbers.map(number => {
    tab.visit("/bottles/{number}")
    tab.texts(css(selector)).join(" ")
  })
}

// This and the next two are on 10 March.
fn after_case_1() -> Lab {
  wait(24h * 9)
  lab = Lab { ann: invited("ann").0, bo: reviewer("bo") }
  _ = lab.record(Recipe { ..stock(purity: 100, mass: 100), use_by: day("2027-06-30") })
  _ = lab.record(made(1, 10, 100, march(2), day("2027-12-31")))
  _ = lab.record(made(2, 1, 100, march(8), none))
  _ = lab.record(made(2, 5, 100, march(3), march(12)))
  lab
}

const first_concentrations = "1000.0 mg/L, 100.00 mg/L, 1.0000 mg/L, 5.0000 mg/L"

test "case 1: a bottle expires by its own date or its source's, whichever is earlier" {
  play(() => {
    lab = after_case_1()
    expect concentrations(lab.ann) == first_concentrations
    expect on_pages(lab.ann.open_tab("/"), [1, 2, 3, 4], ".expiry") == [
      "Expiry 30 June 2027, set by this bottle",
      "Expiry 30 June 2027, set by B-001",
      "Expiry 30 June 2027, set by B-001",
      "Expiry 12 March 2027, set by this bottle",
    ]
  })
}

test "the form shows the expiry before the bottle is recorded" {
  play(() => {
    tab = after_case_1().ann.open_tab("/bottles/new?source=3")
    tab.type("Name", "Check")
    tab.type("Aliquot (mL)", "5")
    tab.type("Final volume (mL)", "20")
    tab.type("Solvent", "Water")
    expect tab.texts(css(".expiry")) == ["Expiry 30 June 2027, set by B-001"]
    tab.type("Use by (optional)", "2027-06-29")
    expect tab.texts(css(".expiry")) == ["Expiry 29 June 2027, set by this bottle"]
  })
}

test "case 2: a bottle with impossible dates isn't saved" {
  play(() => {
    lab = after_case_1()
    expect lab.record(made(2, 1, 100, march(1), none)) fails e
      and e.message
        == "“Prepared on” is 1 March 2027, which is before B-002 was prepared on 2 March 2027."
    dates: List<(Day?, Day?)> = [(march(12), none), (march(10), march(9)), (none, none)]
    for (prepared_on, use_by) in dates {
      expect lab.record(Recipe { ..stock(), prepared_on, use_by }) fails e and e.kind is :invalid
    }

    expect concentrations(lab.ann) == first_concentrations
  })
}

fn propose_case_3(lab: Lab) {
  for number in [3, 4] {
    _ = proposal(lab.ann, number, Recipe { ..lab.recipe(number), name: "Renamed" })
  }

  _ = proposal(lab.ann, 1, Recipe { ..lab.recipe(1), use_by: day("2027-04-30") })
}

test "case 3: a new date reaches just the descendants whose expiry it changes" {
  play(() => {
    lab = after_case_1()
    propose_case_3(lab)
    tab = lab.bo.open_tab("/corrections/3")
    expect rows(tab, "Bottles reached") == [
      "B-001 Caffeine stock 1000.0 mg/L 1000.0 mg/L none 30 June 2027 30 April 2027",
      "B-002 Dilution 100.00 mg/L 100.00 mg/L none 30 June 2027 30 April 2027",
      "B-003 Dilution 1.0000 mg/L 1.0000 mg/L none 30 June 2027 30 April 2027",
    ]
    expect [1, 2, 3, 4].map(it => lab.ann.send(Server.bottles.page(it)).waiting)
      == [[3], [3], [1, 3], [2]]

    tab.click("Approve")
    expect concentrations(lab.ann) == first_concentrations
    tab.visit("/bottles/3")
    expect tab.texts(css(".history .changes"))[0] == "Expiry 30 June 2027 → 30 April 2027"
    expect tab.texts(css(".history .provenance"))[0]
      == "C-003, inherited from B-001 Caffeine stock (Use by 30 June 2027 → 30 April 2027) Misread "
        + "Proposed by ann on Mar 10, 2027, approved by bo"

    expect lab.approve(1) fails e
      and e.message.ends_with("proposed. Expiry was 30 June 2027, and is now 30 April 2027.")
    expect lab.ann.send(Server.bottles.page(4)).version == 1
    lab.approve(2)
    expect lab.recipe(4).name == "Renamed"
  })
}
