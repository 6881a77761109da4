// A bottle's expiry, and the state and the marks that follow from it, as a family ages.
import test_tabs { BrowserTab, css, wait }
import server/scenarios { TestClient }
import ../share/recipe { Day, Recipe }
import ./bottles
import ./fixtures { april_end, day, dilution, june_end, march, stock }
import ./main { play }
import ./people { invited }
import ./scenes {
  approve, concentrations, dispose, download, proposal, recipe_of, record_all, reviewer, rows,
  sheet_rows, type_dilution,
}
import ./sources

with scenarios, test_tabs

// Returns the analyst Ann and the reviewer Bo, on 10 March, with these bottles:
//
//     B-001, prepared on 1 March, to use by 30 June
//       B-002, prepared on 2 March, to use by 31 December
//         B-003, prepared on 8 March
//         B-004, prepared on 3 March, to use by 12 March
fn dated_family() -> (TestClient, TestClient) {
  wait(24h * 9)
  (ann, bo) = (invited("ann"), reviewer("bo"))
  record_all(ann, [
    stock(purity: 100, mass: 100, use_by: june_end),
    dilution(1, 10, 100, prepared_on: march(2), use_by: day("2027-12-31")),
    dilution(2, 1, 100, prepared_on: march(8)),
    dilution(2, 5, 100, prepared_on: march(3), use_by: march(12)),
  ])
  (ann, bo)
}

const first_concentrations = "1000.0 mg/L, 100.00 mg/L, 1.0000 mg/L, 5.0000 mg/L"

// Returns what each of these bottles' pages has in one place.
fn on_pages(tab: BrowserTab, numbers: [Int], selector: Str) -> List<Text> {
  numbers.map(number => {
    tab.visit("/bottles/{number}")
    tab.texts(css(selector)).join(" ")
  })
}

// Returns what the register lists in one place, in the order of the bottles' numbers.
fn listed(tab: BrowserTab, picked_day: Str, selector: Str) -> List<Text> {
  tab.visit(if picked_day.is_empty() { "/?sort=code" } else { "/?sort=code&day={picked_day}" })
  tab.texts(css("tbody {selector}"))
}

const expiries = "td:nth-child(6)"
const marked = "tr:has(.check-dates) .row-link"

// ## Expiries

test "a bottle expires by its own date or its source's, whichever is earlier" {
  play(() => {
    (ann, _) = dated_family()
    expect concentrations(ann) == first_concentrations
    tab = ann.open_tab("/")
    expect listed(tab, "", ".state") == ["In use", "In use", "In use", "In use"]
    expect on_pages(tab, [1, 2, 3, 4], ".expiry") == [
      "Expiry 30 June 2027, set by this bottle",
      "Expiry 30 June 2027, set by B-001",
      "Expiry 30 June 2027, set by B-001",
      "Expiry 12 March 2027, set by this bottle",
    ]
  })
}

test "the form shows the expiry before the bottle is recorded" {
  play(() => {
    tab = dated_family().0.open_tab("/bottles/new?source=3")
    type_dilution(tab, "5", "20")
    expect tab.texts(css(".expiry")) == ["Expiry 30 June 2027, set by B-001"]
    tab.type("Use by (optional)", "2027-06-29")
    expect tab.texts(css(".expiry")) == ["Expiry 29 June 2027, set by this bottle"]
  })
}

test "the correction form shows the expiry, whether or not it would change" {
  play(() => {
    tab = dated_family().0.open_tab("/bottles/4/correct")
    tab.type("Name", "Renamed")
    expect tab.texts(css(".reached")) == ["B-004 Renamed Expiry 12 March 2027"]
    tab.type("Use by (optional)", "")
    expect tab.texts(css(".reached")) == ["B-004 Renamed Expiry 12 March 2027 → 30 June 2027"]
  })
}

// Proposes to have the stock used by this day, and returns the correction's number.
fn use_by_proposal(ann: TestClient, use_by: Day) -> Int {
  proposal(ann, 1, Recipe { ..recipe_of(ann, 1), use_by })
}

test "a new date reaches just the descendants whose expiry it changes" {
  play(() => {
    (ann, bo) = dated_family()
    for number in [3, 4] {
      _ = proposal(ann, number, Recipe { ..recipe_of(ann, number), name: "Renamed" })
    }

    tab = bo.open_tab("/corrections/{use_by_proposal(ann, april_end)}")
    expect rows(tab, "Bottles reached") == [
      "B-001 Caffeine stock Expiry 30 June 2027 → 30 April 2027 1000.0 mg/L 1000.0 mg/L none",
      "B-002 Dilution Expiry 30 June 2027 → 30 April 2027 100.00 mg/L 100.00 mg/L none",
      "B-003 Dilution Expiry 30 June 2027 → 30 April 2027 1.0000 mg/L 1.0000 mg/L none",
    ]
    expect [1, 2, 3, 4].map(it => ann.send(Server.bottles.page(it)).waiting)
      == [[3], [3], [1, 3], [2]]

    tab.click("Approve")
    expect concentrations(ann) == first_concentrations
    tab.visit("/bottles/3")
    expect tab.texts(css(".history .changes"))[0] == "Expiry 30 June 2027 → 30 April 2027"
    expect tab.texts(css(".history .provenance"))[0]
      == "C-003, inherited from B-001 Caffeine stock (Use by 30 June 2027 → 30 April 2027) Misread "
        + "Proposed by ann on Mar 10, 2027, approved by bo"

    expect approve(bo, 1) fails e
      and e.message.ends_with("proposed. Expiry was 30 June 2027, and is now 30 April 2027.")
    expect ann.send(Server.bottles.page(4)).version == 1
    approve(bo, 2)
    expect recipe_of(ann, 4).name == "Renamed"
  })
}

// ## States and marks

// The stock's "Use by" is corrected to 30 April, and B-005 is diluted from B-004 on that one's last
// day. This returns on 13 March, when both of those have expired.
fn family_with_two_expired() -> (TestClient, TestClient) {
  (ann, bo) = dated_family()
  approve(bo, use_by_proposal(ann, april_end))
  wait(24h * 3)
  record_all(ann, [dilution(4, 1, 10, prepared_on: march(12), use_by: march(12))])
  (ann, bo)
}

test "a bottle is expired from the day after its expiry, and can't have been diluted since" {
  play(() => {
    (ann, _) = family_with_two_expired()
    expect ann.send(Server.bottles.record(dilution(4, 1, 10, prepared_on: march(13)))) fails e
      and e.message
        == "“Prepared on” is 13 March 2027, which is after B-004's expiry on 12 March 2027."

    tab = ann.open_tab("/bottles/4?day=2027-03-12")
    expect tab.texts(css(".state")) == ["In use"]
    expect on_pages(tab, [4, 5], ".state") == ["Expired", "Expired"]
    expect tab.texts(css(".bottle-label .figure, .expiry"))
      == ["0.50000 mg/L", "Expiry 12 March 2027, set by this bottle"]
    tab.visit("/bottles/new?source=4")
    expect tab.texts(css(".fitness")) == ["Expired, expiry 12 March 2027"]
  })
}

// On 14 March, B-002 is discarded while a purity of 98 % waits for the stock. That's then approved.
fn family_with_one_discarded() -> (TestClient, TestClient) {
  (ann, bo) = family_with_two_expired()
  wait(24h)
  number = proposal(ann, 1, stock(purity: 98, mass: 100, use_by: april_end))
  dispose(ann, 2, :discarded)
  approve(bo, number)
  (ann, bo)
}

fn is_offered(reader: TestClient, number: Int) -> Bool {
  reader.send(Server.sources.offered("", none)).any(it => it.number == number)
}

test "a correction goes through a discarded bottle, which can be restored" {
  play(() => {
    (ann, bo) = family_with_one_discarded()
    expect concentrations(ann)
      == "980.00 mg/L, 98.000 mg/L, 0.98000 mg/L, 4.9000 mg/L, 0.49000 mg/L"
    expect dispose(ann, 2, :discarded) fails e and e.message == "B-002 has already been discarded."
    expect ann.send(Server.bottles.record(dilution(2, 1, 10, prepared_on: march(14)))) fails e
      and e.message == "B-002 has been discarded, so it can't be diluted."
    expect not is_offered(ann, 2)

    wait(24h)
    dispose(bo, 2, :restored)
    expect is_offered(ann, 2)
    tab = ann.open_tab("/bottles/2?day=2027-03-14")
    expect tab.texts(css(".state, .bottle-label .figure")) == ["98.000 mg/L", "Discarded"]
    expect on_pages(tab, [3, 2], ".state") == ["In use", "In use"]
    expect tab.texts(css(".history .changes")) == [
      "Restored",
      "Concentration 100.00 mg/L → 98.000 mg/L",
      "Discarded",
      "Expiry 30 June 2027 → 30 April 2027",
      "Recorded as 100.00 mg/L",
    ]
  })
}

// B-002 is restored on 15 March, and this returns on the 16th.
fn family_with_one_restored() -> (TestClient, TestClient) {
  (ann, bo) = family_with_one_discarded()
  wait(24h)
  dispose(bo, 2, :restored)
  wait(24h)
  (ann, bo)
}

test "a correction that makes dates clash says so first, and goes through" {
  play(() => {
    (ann, bo) = family_with_one_restored()
    tab = bo.open_tab("/corrections/{use_by_proposal(ann, march(5))}")
    expect tab.is_visible("Would reach B-001 and 4 descendants")
    expect tab.texts(css(".clash")) == ["Would be marked Check dates: B-003, B-005"]
    tab.click("Approve")
    expect listed(tab, "", expiries) == List.filled(5, "5 March 2027")
    expect listed(tab, "", ".state") == List.filled(5, "Expired")
    expect listed(tab, "", marked) == ["B-003", "B-005"]
  })
}

test "a past date shows the expiry, state and marks of that day" {
  play(() => {
    (ann, bo) = family_with_one_restored()
    approve(bo, use_by_proposal(ann, march(5)))
    wait(24h)
    tab = ann.open_tab("/")
    expect listed(tab, "2027-03-11", ".state") == List.filled(4, "In use")
    expect listed(tab, "2027-03-11", marked) == []
    expect listed(tab, "2027-03-11", expiries)
      == ["30 April 2027", "30 April 2027", "30 April 2027", "12 March 2027"]
    expect listed(tab, "2027-03-14", ".state")
      == ["In use", "Discarded", "In use", "Expired", "Expired"]

    headings = ["No.", "Prepared on", "Expiry", "State", "Check dates", "Sample"]
    tab.visit("/?sort=code&day=2027-03-14&filter=state:in_use")
    expect sheet_rows(download(tab), headings)
      == ["B-001|2027-03-01|2027-04-30|In use|No|No", "B-003|2027-03-08|2027-04-30|In use|No|No"]

    tab.visit("/?filter=mark:check_dates")
    expect sheet_rows(download(tab), headings) == [
      "B-005|2027-03-12|2027-03-05|Expired|Yes|No",
      "B-003|2027-03-08|2027-03-05|Expired|Yes|No",
    ]
  })
}
