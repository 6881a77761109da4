import test_tabs { css }
import server/scenarios { TestClient }
import ./fixtures { dilution, stock }
import ./main { play }
import ./people { invited }
import ./scenes { analyst_with_bottles, correct, deciding, listed_codes, proposal, reviewer, rows }

with scenarios, test_tabs

// Makes a correction of each status, and returns the analyst Ann and the reviewer Bo.
fn busy_laboratory() -> (TestClient, TestClient) {
  (ann, bo) = (analyst_with_bottles(), reviewer("bo"))
  _ = proposal(ann, 6, dilution(1, 1, 25, name: "Spike"))
  correct(ann, bo, 1, stock(purity: 95))
  _ = proposal(ann, 3, dilution(1, 20, 100, name: "Intermediate"))
  bo.send(deciding(bo, proposal(ann, 1, stock(purity: 90)), :rejected))
  ann.send(deciding(ann, proposal(ann, 1, stock(purity: 80)), :withdrawn))
  _ = proposal(bo, 5, dilution(3, 2.5, 25, name: "Working standard"))
  (ann, bo)
}

test "corrections are listed with how far they reach, and the undecided ones come first" {
  play(() => {
    expect rows(busy_laboratory().0.open_tab("/corrections"), "Corrections") == [
      "C-006 B-005 Working standard Final volume 50 mL → 25 mL 1 Mar 1, 2027 bo Waiting",
      "C-003 B-003 Intermediate Aliquot 10 mL → 20 mL 2 Mar 1, 2027 ann Waiting",
      "C-001 B-006 Spike Aliquot 0.5 mL → 1 mL 0 Mar 1, 2027 ann Out of date",
      "C-005 B-001 Caffeine stock Purity 95 % → 80 % 0 Mar 1, 2027 ann Withdrawn by ann",
      "C-004 B-001 Caffeine stock Purity 95 % → 90 % 0 Mar 1, 2027 ann Rejected by bo",
      "C-002 B-001 Caffeine stock Purity 99.5 % → 95 % 4 Mar 1, 2027 ann Approved by bo",
    ]
  })
}

test "corrections are searched by all that's shown, sorted, and filtered by status" {
  play(() => {
    tab = busy_laboratory().0.open_tab("/corrections")
    for (search, found) in [
      ("aliquot → 10", "C-003"), ("spike", "C-001"), ("bo", "C-006 C-004 C-002"),
    ] {
      tab.type("Search", search)
      expect listed_codes(tab) == found
    }

    tab.type("Search", "")
    tab.click("No.")
    expect listed_codes(tab) == "C-001 C-002 C-003 C-004 C-005 C-006"
    tab.click(css(".toolbar button", text: "Status"))
    tab.click(css("[popover] label", showing: "Waiting"))
    expect listed_codes(tab) == "C-003 C-006"
  })
}

test "a reviewer's bar counts only the corrections that they could approve" {
  play(() => {
    (ann, bo) = busy_laboratory()
    expect bo.open_tab("/").texts(css("nav .badge")) == ["1 to review"]
    expect ann.open_tab("/").count(css("nav .badge")) == 0
  })
}

test "a bottle is marked if it has been corrected, or if a waiting correction would reach it" {
  play(() => {
    tab = busy_laboratory().0.open_tab("/?sort=code")
    expect tab.texts(css("tbody tr:has(.corrected) .row-link"))
      == ["B-001", "B-003", "B-005", "B-006"]
    expect tab.texts(css("tbody tr:has(.under-review) .row-link")) == ["B-003", "B-005"]
    tab.click("B-005")
    expect tab.texts(css(".notice a")) == ["C-003", "C-006"]
  })
}

test "with no corrections, the list says how to propose one" {
  play(() => {
    expect invited("ann").open_tab("/corrections").has_text(css("main"), "No corrections yet.")
  })
}
