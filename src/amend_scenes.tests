// Amending a proposal, through the page.
import test_tabs { BrowserTab, css, wait }
import server/scenarios { TestClient }
import ../share/recipe { Percent, Recipe }
import ./account { signed_in }
import ./amendments
import ./bottles
import ./fixtures { april_end, dilution, june_end, march, stock }
import ./main { play }
import ./people { invited }
import ./scenes {
  amending, analyst_with_bottles, approve, concentrations, correct, proposal, recipe_of, record_all,
  reviewer, rows,
}

with scenarios, test_tabs

fn amend_form(person: TestClient) -> BrowserTab {
  tab = person.open_tab("/corrections/1")
  tab.click("Amend")
  tab
}

fn type_purity(tab: BrowserTab, purity: Str, note: Str) {
  tab.type("Purity (%)", purity)
  tab.type("Note", note)
}

fn save_purity(tab: BrowserTab, purity: Str, note: Str) {
  type_purity(tab, purity, note)
  tab.click("Save amendment")
}

// ## The form

test "the form opens on what's now proposed, with its preview, and any field can be changed" {
  play(() => {
    ann = analyst_with_bottles()
    _ = proposal(ann, 3, dilution(1, 20, 100, name: "Intermediate"))
    ann.send(amending(1, seen: 0, dilution(1, 12.5, 100, name: "Intermediate")))
    tab = amend_form(ann)
    expect tab.value("Aliquot (mL)") == "12.5"
    expect rows(tab, "Bottles reached") == [
      "B-003 Intermediate 99.699 mg/L 124.62 mg/L +25.00 %",
      "B-005 Working standard 4.9850 mg/L 6.2312 mg/L +25.00 %",
    ]

    tab.type("Aliquot (mL)", "10")
    tab.type("Solvent", "Ethanol")
    expect tab.is_visible("Would reach only B-003")
    tab.type("Note", "It was the solvent.")
    tab.click("Save amendment")
    expect tab.address() == "/corrections/1" and rows(tab, "Proposal") == ["Solvent Water Ethanol"]

    // Going back opens the form afresh.
    tab.back()
    expect tab.value("Solvent") == "Ethanol" and tab.count(css(".notice")) == 0
  })
}

test "only a waiting proposal offers \"Amend\", to its proposer, reviewers and admins" {
  play(() => {
    (ann, bo, cy) = (analyst_with_bottles(), reviewer("bo"), invited("cy"))
    for purity in [95, 96] { _ = proposal(ann, 1, stock(purity: Percent(purity))) }
    expect [copy ann, copy bo, copy cy, signed_in("admin")].map(it => {
      it.open_tab("/corrections/1").is_visible("Amend")
    }) == [true, true, false, true]

    expect cy.open_tab("/corrections/1/amend").texts(css("h1"))
      == ["Only a reviewer or the person who proposed this can amend it."]

    approve(bo, 1)
    for number in [1, 2] {
      expect not ann.open_tab("/corrections/{number}").is_visible("Amend")
    }
  })
}

test "a form that has been overtaken is refused at every press, until it's started again" {
  play(() => {
    ann = analyst_with_bottles()
    tab = ann.open_tab("/corrections/{proposal(ann, 1, stock(purity: 59))}/amend")
    type_purity(tab, "95", "Digits swapped")
    reviewer("bo").send(amending(1, seen: 0, stock(purity: 59, mass: 102)))
    wait(each(0s, 15s))
    for _ in 0..2 {
      tab.click("Save amendment")
      expect tab.has_text(css("form"), "has been amended since you opened this form.")
      expect ["Mass (mg)", "Purity (%)"].map(it => tab.value(it)) == ["100.2", "95"]
    }

    tab.click("Start again")
    expect ["Mass (mg)", "Purity (%)"].map(it => tab.value(it)) == ["102", "59"]
    save_purity(tab, "95", "Digits swapped")
    expect rows(tab, "Proposal") == ["Mass 100.2 mg 102 mg", "Purity 99.5 % 95 %"]
  })
}

test "an amendment is made once, whatever the network does" {
  play(() => {
    ann = analyst_with_bottles()
    tab = ann.open_tab("/corrections/{proposal(ann, 1, stock(purity: 59))}/amend")
    type_purity(tab, "95", "Digits swapped")
    tab.set_network(each(:lost_request(1), :lost_reply(1), :repeat(5s)))
    tab.click("Save amendment")
    wait(45s)
    expect tab.address() == "/corrections/1" and rows(tab, "Proposal") == ["Purity 99.5 % 95 %"]
    expect ann.send(Server.amendments.standing(1)).count == 1
  })
}

test "a reviewer whose screen has just been amended is stopped once" {
  play(() => {
    ann = analyst_with_bottles()
    tab = reviewer("bo").open_tab("/corrections/{proposal(ann, 1, stock(purity: 95))}")
    ann.send(amending(1, seen: 0, Recipe { ..stock(purity: 95), solvent: "Water" }))
    wait(each(0s, 15s))
    tab.click("Approve")
    expect tab.count(css(".outcome")) == 0
    expect rows(tab, "Proposal") == ["Purity 99.5 % 95 %", "Solvent Methanol Water"]
    tab.click("Approve")
    expect tab.count(css(".outcome")) == 1
  })
}

// ## One proposal, from its first amendment to its approval

// Ann records a stock and its dilution, proposes a purity of 89 % for the stock, and amends that to
// 98 %. This returns her, on 10 March.
fn amended_once() -> TestClient {
  wait(24h * 9)
  ann = invited("ann")
  record_all(ann, [
    stock(purity: 100, mass: 100, use_by: june_end),
    dilution(1, 10, 100, prepared_on: march(2)),
  ])

  _ = proposal(ann, 1, stock(purity: 89, mass: 100, use_by: june_end))
  tab = amend_form(ann)
  save_purity(tab, "98", "Digits swapped")
  tab.close()
  ann
}

const first_amendment = "Mar 10, 2027 9:00 AM Purity 89 % → 98 % Digits swapped Amended by ann"

fn versions(reader: TestClient) -> List<Int> {
  [1, 2].map(it => reader.send(Server.bottles.page(it)).version)
}

test "an amended proposal goes on waiting under its number, and changes no bottle" {
  play(() => {
    ann = amended_once()
    tab = ann.open_tab("/corrections")
    expect rows(tab, "Corrections")
      == ["C-001 B-001 Caffeine stock Purity 100 % → 98 % 2 Mar 10, 2027 ann Waiting"]
    tab.click("C-001")
    expect tab.texts(css("ins.figure")) == ["980.00 mg/L", "98.000 mg/L"]
    expect tab.texts(css(".reason blockquote, .history li")) == ["Misread", first_amendment]
    expect concentrations(ann) == "1000.0 mg/L, 100.00 mg/L" and versions(ann) == [1, 1]
  })
}

// The reviewer Bo amends the purity to 98.5 %, and "Use by" to 30 April. This returns his screen.
fn amend_as_reviewer() -> BrowserTab {
  tab = amend_form(reviewer("bo"))
  tab.type("Use by (optional)", "2027-04-30")
  save_purity(tab, "98.5", "As on the certificate")
  tab
}

test "a reviewer amends it too, and a form that was left open is refused" {
  play(() => {
    left_open = amend_form(amended_once())
    tab = amend_as_reviewer()
    expect rows(tab, "Bottles reached") == [
      "B-001 Caffeine stock Expiry 30 June 2027 → 30 April 2027 1000.0 mg/L 985.00 mg/L −1.50 %",
      "B-002 Dilution Expiry 30 June 2027 → 30 April 2027 100.00 mg/L 98.500 mg/L −1.50 %",
    ]

    save_purity(left_open, "97", "Another look")
    expect left_open.texts(css(".form-error"))
      == ["Not amended: the proposal has been amended since you opened this form."]
    tab.reload()
    second_amendment = "Mar 10, 2027 9:00 AM Purity 98 % → 98.5 % "
      + "Use by 30 June 2027 → 30 April 2027 As on the certificate Amended by bo"
    expect tab.texts(css(".history li")) == [first_amendment, second_amendment]
  })
}

fn amended_twice() -> TestClient {
  ann = amended_once()
  amend_as_reviewer().close()
  ann
}

test "an amendment that isn't fit saves nothing" {
  play(() => {
    (ann, al) = (amended_twice(), invited("al"))
    expect not al.open_tab("/corrections/1").is_visible("Amend")
    expect al.send(amending(1, seen: 2, stock(purity: 97, mass: 100, use_by: april_end))) fails e
      and e.kind is :forbidden

    tab = amend_form(ann)
    save_purity(tab, "97", " ")
    expect tab.is_visible("Give a note, in up to 1,000 characters.")
    save_purity(tab, "101", "Another look")
    expect tab.is_visible("Enter a purity above 0, up to 100 %.")
    save_purity(tab, "98.5", "Another look")
    expect tab.is_visible("This leaves the proposal as it was.")
    tab.type("Use by (optional)", "2027-06-30")
    save_purity(tab, "100", "Another look")
    expect tab.is_visible(
      "The bottle already says this, so there would be nothing left to correct."
    )

    standing = ann.send(Server.amendments.standing(1))
    expect (standing.count, standing.recipe)
      == (2, stock(purity: 98.5, mass: 100, use_by: april_end))
  })
}

// The reviewer Cy approves it the next day. This returns Ann and Cy.
fn amended_and_approved() -> (TestClient, TestClient) {
  (ann, cy) = (amended_twice(), reviewer("cy"))
  wait(24h)
  approve(cy, 1)
  (ann, cy)
}

test "the approval gives what was last said, and each history names everyone" {
  set_time_limit(120s)
  play(() => {
    (ann, _) = amended_and_approved()
    expect concentrations(ann) == "985.00 mg/L, 98.500 mg/L" and versions(ann) == [2, 2]
    tab = ann.open_tab("/")
    for number in [1, 2] {
      tab.visit("/bottles/{number}")
      expect tab.texts(css(".expiry strong")) == ["30 April 2027"]
      expect tab.texts(css(".provenance"))[0]
        .ends_with("Proposed by ann on Mar 10, 2027, amended by ann and bo, approved by cy")
    }

    tab.visit("/corrections/1/amend")
    save_purity(tab, "97", "Another look")
    expect tab.texts(css(".notice, .form-error"))
      == List.filled(2, "This has already been approved by cy.")
  })
}

test "a proposal that's out of date isn't amended, and the difference is shown" {
  play(() => {
    (ann, cy) = amended_and_approved()
    renaming = proposal(ann, 2, Recipe { ..recipe_of(ann, 2), name: "Renamed" })
    correct(ann, cy, 1, stock(purity: 98.5, mass: 102, use_by: april_end))
    expect concentrations(ann) == "1004.7 mg/L, 100.47 mg/L"
    tab = ann.open_tab("/corrections/{renaming}/amend")
    tab.type("Name", "Renamed again")
    tab.type("Note", "Another look")
    tab.click("Save amendment")
    refusal = "This can't be amended: B-002 has changed since this was proposed. "
      + "Concentration was 98.500 mg/L, and is now 100.47 mg/L."
    expect tab.texts(css(".notice, .form-error")) == [refusal, refusal]
  })
}
