// The ticket's cases for amending. Each begins where the one before it ended. Ann and Al are the
// analysts, and Bo and Cy are the reviewers.
import test_tabs { BrowserTab, css, wait }
import server/scenarios { TestClient }
import ../share/recipe { Day, Purity, Recipe }
import ./amendments
import ./bottles
import ./fixtures { day, dilution, march, stock }
import ./main { play }
import ./people { invited }
import ./scenes { amending, approve, concentrations, correct, proposal, reviewer, rows }

with scenarios, test_tabs

data Lab { ann: TestClient, al: TestClient, bo: TestClient, cy: TestClient }

fn Lab.recipe(self, number: Int) -> Recipe { @ann.send(Server.bottles.page(number)).recipe }
fn Lab.versions(self) -> List<Int> { [1, 2].map(it => @ann.send(Server.bottles.page(it)).version) }

const april_end = day("2027-04-30")
const june_end = day("2027-06-30")

fn amend_form(person: TestClient, number: Int = 1) -> BrowserTab {
  tab = person.open_tab("/corrections/{number}")
  tab.click("Amend")
  tab
}

fn send(tab: BrowserTab, purity: Str, note: Str) {
  tab.type("Purity (%)", purity)
  tab.type("Note", note)
  tab.click("Save amendment")
}

const first_amendment = "Mar 10, 2027 9:00 AM Purity 89 % → 98 % Digits swapped Amended by ann"

const second_amendment = "Mar 10, 2027 9:00 AM Purity 98 % → 98.5 % "
  + "Use by 30 June 2027 → 30 April 2027 As on the certificate Amended by bo"

// This and the next are on 10 March.
fn after_case_1() -> Lab {
  wait(24h * 9)
  lab = Lab { ann: invited("ann"), al: invited("al"), bo: reviewer("bo"), cy: reviewer("cy") }
  for recipe in [
    stock(purity: 100, mass: 100, use_by: june_end),
    dilution(1, 10, 100, prepared_on: march(2)),
  ] {
    _ = lab.ann.send(Server.bottles.record(recipe))
  }

  tab = amend_form(lab.ann, proposal(lab.ann, 1, stock(purity: 89, mass: 100, use_by: june_end)))
  send(tab, "98", "Digits swapped")
  tab.close()
  lab
}

test "case 1: an amended proposal goes on waiting under its number, and changes no bottle" {
  play(() => {
    lab = after_case_1()
    tab = lab.ann.open_tab("/corrections")
    expect rows(tab, "Corrections")
      == ["C-001 B-001 Caffeine stock Purity 100 % → 98 % 2 Mar 10, 2027 ann Waiting"]
    tab.click("C-001")
    expect tab.texts(css("ins.figure")) == ["980.00 mg/L", "98.000 mg/L"]
    expect tab.texts(css(".reason blockquote, .history li")) == ["Misread", first_amendment]
    expect concentrations(lab.ann) == "1000.0 mg/L, 100.00 mg/L" and lab.versions() == [1, 1]
  })
}

fn amend_as_reviewer(lab: Lab) -> BrowserTab {
  tab = amend_form(lab.bo)
  tab.type("Use by (optional)", "2027-04-30")
  send(tab, "98.5", "As on the certificate")
  tab
}

test "case 2: a reviewer amends it too, and a form that was left open is refused" {
  play(() => {
    lab = after_case_1()
    left_open = amend_form(lab.ann)
    tab = amend_as_reviewer(lab)
    expect rows(tab, "Bottles reached") == [
      "B-001 Caffeine stock Expiry 30 June 2027 → 30 April 2027 1000.0 mg/L 985.00 mg/L −1.50 %",
      "B-002 Dilution Expiry 30 June 2027 → 30 April 2027 100.00 mg/L 98.500 mg/L −1.50 %",
    ]

    send(left_open, "97", "Another look")
    expect left_open.texts(css(".form-error"))
      == ["Not amended: the proposal has been amended since you opened this form."]
    tab.reload()
    expect tab.texts(css(".history li")) == [first_amendment, second_amendment]
  })
}

fn after_case_2() -> Lab {
  lab = after_case_1()
  amend_as_reviewer(lab).close()
  lab
}

test "case 3: an amendment that isn't fit saves nothing" {
  play(() => {
    lab = after_case_2()
    expect not lab.al.open_tab("/corrections/1").is_visible("Amend")
    expect lab.al.send(
      amending(1, seen: 2, stock(purity: 97, mass: 100, use_by: april_end))
    ) fails e and e.kind is :forbidden

    tab = amend_form(lab.ann)
    send(tab, "97", " ")
    expect tab.is_visible("Give a note, in up to 1,000 characters.")
    send(tab, "101", "Another look")
    expect tab.is_visible("Enter a purity above 0, up to 100 %.")
    send(tab, "98.5", "Another look")
    expect tab.is_visible("This leaves the proposal as it was.")
    tab.type("Use by (optional)", "2027-06-30")
    send(tab, "100", "Another look")
    expect tab.is_visible(
      "The bottle already says this, so there would be nothing left to correct."
    )

    standing = lab.ann.send(Server.amendments.standing(1))
    expect (standing.count, standing.recipe)
      == (2, stock(purity: 98.5, mass: 100, use_by: april_end))
  })
}

// This and the next are on 11 March.
fn after_case_4() -> Lab {
  lab = after_case_2()
  wait(24h)
  approve(lab.cy, 1)
  lab
}

test "case 4: the approval gives what was last said, and each history names everyone" {
  set_time_limit(120s)
  play(() => {
    lab = after_case_4()
    expect concentrations(lab.ann) == "985.00 mg/L, 98.500 mg/L" and lab.versions() == [2, 2]
    tab = lab.ann.open_tab("/")
    for number in [1, 2] {
      tab.visit("/bottles/{number}")
      expect tab.texts(css(".expiry strong")) == ["30 April 2027"]
      expect tab.texts(css(".provenance"))[0]
        .ends_with("Proposed by ann on Mar 10, 2027, amended by ann and bo, approved by cy")
    }

    tab.visit("/corrections/1/amend")
    send(tab, "97", "Another look")
    expect tab.texts(css(".notice, .form-error"))
      == List.filled(2, "This has already been approved by cy.")
  })
}

fn after_case_5() -> Lab {
  lab = after_case_4()
  _ = proposal(lab.ann, 2, Recipe { ..lab.recipe(2), name: "Renamed" })
  correct(lab.ann, lab.cy, 1, stock(purity: 98.5, mass: 102, use_by: april_end))
  lab
}

test "case 5: a proposal that's out of date isn't amended, and the difference is shown" {
  play(() => {
    lab = after_case_5()
    expect concentrations(lab.ann) == "1004.7 mg/L, 100.47 mg/L"
    tab = lab.ann.open_tab("/corrections/2/amend")
    tab.type("Name", "Renamed again")
    tab.type("Note", "Another look")
    tab.click("Save amendment")
    refusal = "This can't be amended: B-002 has changed since this was proposed. "
      + "Concentration was 98.500 mg/L, and is now 100.47 mg/L."
    expect tab.texts(css(".notice, .form-error")) == [refusal, refusal]
  })
}

// This ends on 12 March.
fn after_case_6() -> Lab {
  lab = after_case_5()
  wait(24h)
  correct(lab.ann, lab.cy, 1, Recipe { ..lab.recipe(1), use_by: march(5) })
  lab
}

test "case 6: a past date says what the expiry is now" {
  set_time_limit(120s)
  play(() => {
    tab = after_case_6().ann.open_tab("/bottles/2?day=2027-03-11")
    expect tab.texts(css(".state, .expiry strong")) == ["In use", "30 April 2027"]
    expect tab.is_visible(
      "Corrected since. After C-004, the register now gives 100.47 mg/L, "
        + "and its expiry is now 5 March 2027."
    )
  })
}

test "case 7: the preview says that a date hasn't come yet" {
  play(() => {
    tab = after_case_6().ann.open_tab("/bottles/2/correct")
    tab.type("Prepared on", "2027-03-14")
    expect tab.texts(css("aside"))
      == ["“Prepared on” can't be 14 March 2027, which hasn't come yet."]
    tab.type("Prepared on", "2027-03-13")
    expect tab.texts(css(".clash")) == ["Would be marked Check dates: B-002"]
  })
}
