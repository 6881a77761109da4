// The ticket's cases for shelf life. Each begins where the one before it ended.
import test_tabs { BrowserTab, css, wait }
import server/scenarios { TestClient }
import ../share/recipe { Day, Recipe, Volume }
import ./bottles
import ./fixtures { day, dilution, march, stock }
import ./listing
import ./main { play }
import ./people { invited }
import ./scenes { concentrations, deciding, download, proposal, reviewer, rows, sheet_rows }

with scenarios, test_tabs

data Lab { ann: TestClient, bo: TestClient }

fn Lab.record(self, recipe: Recipe) -> Int { @ann.send(Server.bottles.record(recipe)) }
fn Lab.recipe(self, number: Int) -> Recipe { @ann.send(Server.bottles.page(number)).recipe }
fn Lab.approve(self, number: Int) { @bo.send(deciding(@bo, number, :approved)) }

// Returns what each of these bottles' pages has in one place.
fn on_pages(tab: BrowserTab, numbers: [Int], selector: Str) -> List<Text> {
  numbers.map(number => {
    tab.visit("/bottles/{number}")
    tab.texts(css(selector)).join(" ")
  })
}

// Returns what the register lists in one place, in the order of the bottles' numbers.
fn listed(tab: BrowserTab, picked_day: Str, selector: Str) -> List<Text> {
  tab.visit(if picked_day.is_empty() { "/?sort=code" } else { "/?sort=code&day={picked_day}" })
  tab.texts(css("tbody {selector}"))
}

const expiries = "td:nth-child(6)"
const marked = "tr:has(.check-dates) .row-link"

// This and the next two are on 10 March.
fn after_case_1() -> Lab {
  wait(24h * 9)
  lab = Lab { ann: invited("ann"), bo: reviewer("bo") }
  _ = lab.record(stock(purity: 100, mass: 100, use_by: day("2027-06-30")))
  _ = lab.record(dilution(1, 10, 100, prepared_on: march(2), use_by: day("2027-12-31")))
  _ = lab.record(dilution(2, 1, 100, prepared_on: march(8)))
  _ = lab.record(dilution(2, 5, 100, prepared_on: march(3), use_by: march(12)))
  lab
}

const first_concentrations = "1000.0 mg/L, 100.00 mg/L, 1.0000 mg/L, 5.0000 mg/L"

test "case 1: a bottle expires by its own date or its source's, whichever is earlier" {
  play(() => {
    lab = after_case_1()
    expect concentrations(lab.ann) == first_concentrations
    tab = lab.ann.open_tab("/")
    expect listed(tab, "", ".state") == ["In use", "In use", "In use", "In use"]
    expect on_pages(tab, [1, 2, 3, 4], ".expiry") == [
      "Expiry 30 June 2027, set by this bottle",
      "Expiry 30 June 2027, set by B-001",
      "Expiry 30 June 2027, set by B-001",
      "Expiry 12 March 2027, set by this bottle",
    ]
  })
}

test "the form shows the expiry before the bottle is recorded" {
  play(() => {
    tab = after_case_1().ann.open_tab("/bottles/new?source=3")
    tab.type("Name", "Check")
    tab.type("Aliquot (mL)", "5")
    tab.type("Final volume (mL)", "20")
    tab.type("Solvent", "Water")
    expect tab.texts(css(".expiry")) == ["Expiry 30 June 2027, set by B-001"]
    tab.type("Use by (optional)", "2027-06-29")
    expect tab.texts(css(".expiry")) == ["Expiry 29 June 2027, set by this bottle"]
  })
}

test "case 2: a bottle with impossible dates isn't saved" {
  play(() => {
    lab = after_case_1()
    expect lab.record(dilution(2, 1, 100, prepared_on: march(1))) fails e
      and e.message
        == "“Prepared on” is 1 March 2027, which is before B-002 was prepared on 2 March 2027."
    dates: List<(Day?, Day?)> = [(march(12), none), (march(10), march(9)), (none, none)]
    for (prepared_on, use_by) in dates {
      expect lab.record(Recipe { ..stock(), prepared_on, use_by }) fails e and e.kind is :invalid
    }

    expect concentrations(lab.ann) == first_concentrations
  })
}

test "the correction form shows the expiry, whether or not it would change" {
  play(() => {
    tab = after_case_1().ann.open_tab("/bottles/4/correct")
    tab.type("Name", "Renamed")
    expect tab.texts(css(".reached")) == ["B-004 Renamed Expiry 12 March 2027"]
    tab.type("Use by (optional)", "")
    expect tab.texts(css(".reached")) == ["B-004 Renamed Expiry 12 March 2027 → 30 June 2027"]
  })
}

fn propose_case_3(lab: Lab) {
  for number in [3, 4] {
    _ = proposal(lab.ann, number, Recipe { ..lab.recipe(number), name: "Renamed" })
  }

  _ = proposal(lab.ann, 1, Recipe { ..lab.recipe(1), use_by: day("2027-04-30") })
}

test "case 3: a new date reaches just the descendants whose expiry it changes" {
  play(() => {
    lab = after_case_1()
    propose_case_3(lab)
    tab = lab.bo.open_tab("/corrections/3")
    expect rows(tab, "Bottles reached") == [
      "B-001 Caffeine stock Expiry 30 June 2027 → 30 April 2027 1000.0 mg/L 1000.0 mg/L none",
      "B-002 Dilution Expiry 30 June 2027 → 30 April 2027 100.00 mg/L 100.00 mg/L none",
      "B-003 Dilution Expiry 30 June 2027 → 30 April 2027 1.0000 mg/L 1.0000 mg/L none",
    ]
    expect [1, 2, 3, 4].map(it => lab.ann.send(Server.bottles.page(it)).waiting)
      == [[3], [3], [1, 3], [2]]

    tab.click("Approve")
    expect concentrations(lab.ann) == first_concentrations
    tab.visit("/bottles/3")
    expect tab.texts(css(".history .changes"))[0] == "Expiry 30 June 2027 → 30 April 2027"
    expect tab.texts(css(".history .provenance"))[0]
      == "C-003, inherited from B-001 Caffeine stock (Use by 30 June 2027 → 30 April 2027) Misread "
        + "Proposed by ann on Mar 10, 2027, approved by bo"

    expect lab.approve(1) fails e
      and e.message.ends_with("proposed. Expiry was 30 June 2027, and is now 30 April 2027.")
    expect lab.ann.send(Server.bottles.page(4)).version == 1
    lab.approve(2)
    expect lab.recipe(4).name == "Renamed"
  })
}

fn after_case_3() -> Lab {
  lab = after_case_1()
  propose_case_3(lab)
  for number in [3, 2] { lab.approve(number) }
  lab
}

// This ends on 13 March.
fn after_case_4() -> Lab {
  lab = after_case_3()
  wait(24h * 3)
  expect lab.record(dilution(4, 1, 10, prepared_on: march(13))) fails e
    and e.message
      == "“Prepared on” is 13 March 2027, which is after B-004's expiry on 12 March 2027."
  expect lab.record(dilution(4, 1, 10, prepared_on: march(12), use_by: march(12))) == 5
  lab
}

test "case 4: a bottle is expired from the day after its expiry" {
  play(() => {
    tab = after_case_4().ann.open_tab("/bottles/4?day=2027-03-12")
    expect tab.texts(css(".state")) == ["In use"]
    expect on_pages(tab, [4, 5], ".state") == ["Expired", "Expired"]
    expect tab.texts(css(".bottle-label .figure, .expiry"))
      == ["0.50000 mg/L", "Expiry 12 March 2027, set by this bottle"]
    tab.visit("/bottles/new?source=4")
    expect tab.texts(css(".fitness")) == ["Expired, expiry 12 March 2027"]
  })
}

fn Lab.offers(self, number: Int) -> Bool {
  @ann.send(Server.listing.sources("", none)).any(it => it.number == number)
}

// This ends on 15 March.
fn after_case_5() -> Lab {
  lab = after_case_4()
  wait(24h)
  purer = Recipe { ..lab.recipe(1), method: stock(purity: 98, mass: 100).method }
  number = proposal(lab.ann, 1, purer)
  discarding = Server.bottles.dispose(2, :discarded, "Used up")
  lab.ann.send(discarding)
  expect lab.ann.send(discarding) fails e and e.message == "B-002 has already been discarded."
  expect lab.record(dilution(2, 1, 10, prepared_on: march(14))) fails e
    and e.message == "B-002 has been discarded, so it can't be diluted."

  lab.approve(number)
  expect concentrations(lab.ann)
    == "980.00 mg/L, 98.000 mg/L, 0.98000 mg/L, 4.9000 mg/L, 0.49000 mg/L"
  expect not lab.offers(2)
  wait(24h)
  lab.bo.send(Server.bottles.dispose(2, :restored, "Found"))
  lab
}

test "case 5: a correction goes through a discarded bottle, which can be restored" {
  play(() => {
    lab = after_case_5()
    expect lab.offers(2)
    tab = lab.ann.open_tab("/bottles/2?day=2027-03-14")
    expect tab.texts(css(".state, .bottle-label .figure")) == ["98.000 mg/L", "Discarded"]
    expect on_pages(tab, [3, 2], ".state") == ["In use", "In use"]
    expect tab.texts(css(".history .changes")) == [
      "Restored",
      "Concentration 100.00 mg/L → 98.000 mg/L",
      "Discarded",
      "Expiry 30 June 2027 → 30 April 2027",
      "Recorded as 100.00 mg/L",
    ]
  })
}

fn propose_case_6(lab: Lab) -> Int {
  wait(24h)
  proposal(lab.ann, 1, Recipe { ..lab.recipe(1), use_by: march(5) })
}

test "case 6: a correction that makes dates clash says so first, and goes through" {
  play(() => {
    lab = after_case_5()
    tab = lab.bo.open_tab("/corrections/{propose_case_6(lab)}")
    expect tab.is_visible("Would reach B-001 and 4 descendants")
    expect tab.texts(css(".clash")) == ["Would be marked Check dates: B-003, B-005"]
    tab.click("Approve")
    expect listed(tab, "", expiries) == List.filled(5, "5 March 2027")
    expect listed(tab, "", ".state") == List.filled(5, "Expired")
    expect listed(tab, "", marked) == ["B-003", "B-005"]
  })
}

test "case 7: a past date shows the expiry, state and marks of that day" {
  play(() => {
    lab = after_case_5()
    lab.approve(propose_case_6(lab))
    wait(24h)
    tab = lab.ann.open_tab("/")
    expect listed(tab, "2027-03-11", ".state") == List.filled(4, "In use")
    expect listed(tab, "2027-03-11", marked) == []
    expect listed(tab, "2027-03-11", expiries)
      == ["30 April 2027", "30 April 2027", "30 April 2027", "12 March 2027"]
    expect listed(tab, "2027-03-14", ".state")
      == ["In use", "Discarded", "In use", "Expired", "Expired"]

    tab.visit("/?sort=code&day=2027-03-14&filter=state:in_use")
    headings = ["No.", "Prepared on", "Expiry", "State", "Check dates", "Sample"]
    expect sheet_rows(download(tab), headings)
      == ["B-001|2027-03-01|2027-04-30|In use|No|No", "B-003|2027-03-08|2027-04-30|In use|No|No"]

    tab.visit("/?filter=mark:check_dates")
    expect sheet_rows(download(tab), headings) == [
      "B-005|2027-03-12|2027-03-05|Expired|Yes|No",
      "B-003|2027-03-08|2027-03-05|Expired|Yes|No",
    ]
  })
}
