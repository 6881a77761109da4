import test_tabs { css, open_blank_tab, wait }
import server/scenarios { TestClient }
import ../share/recipe { Recipe }
import ./account { sign_in_by_form }
import ./bottles
import ./fixtures { day, march, march_first, six_recipes, stock }
import ./main { play }
import ./people { invited }
import ./scenes { analyst_with_bottles, correct, dispose, listed_codes, reviewer, rows }

with scenarios, test_tabs

test "the register lists each bottle and its concentration, newest first" {
  play(() => {
    expect rows(analyst_with_bottles().open_tab("/"), "Bottles") == [
      "B-006 Spike Caffeine in Water 0.5 mL of B-001, to 25 mL 19.940 mg/L In use none Mar 1, 2027 ann",
      "B-005 Working standard Caffeine in Water 2.5 mL of B-003, to 50 mL 4.9850 mg/L In use none Mar 1, 2027 ann",
      "B-004 Quinine check Quinine in Water 1 mL of B-002, to 100 mL 5000.0 µg/L In use none Mar 1, 2027 ann",
      "B-003 Intermediate Caffeine in Water 10 mL of B-001, to 100 mL 99.699 mg/L In use none Mar 1, 2027 ann",
      "B-002 Quinine stock Quinine in Ethanol 25 mg at 100 %, to 50 mL 500.00 mg/L In use none Mar 1, 2027 ann",
      "B-001 Caffeine stock Caffeine in Methanol 100.2 mg at 99.5 %, to 100 mL 996.99 mg/L In use none Mar 1, 2027 ann",
    ]
  })
}

test "bottles are found by substance, lot or kind, and sorted by strength whatever their unit" {
  play(() => {
    tab = analyst_with_bottles().open_tab("/")
    tab.type("Search", "CAFFEINE")
    expect listed_codes(tab) == "B-006 B-005 B-003 B-001"
    tab.type("Search", "k-77")
    expect listed_codes(tab) == "B-001"
    tab.type("Search", "march")
    expect listed_codes(tab) == ""
    tab.visit("/?filter=kind:weighing")
    expect listed_codes(tab) == "B-002 B-001"
    tab.visit("/")
    tab.click("Concentration")
    expect listed_codes(tab) == "B-005 B-004 B-006 B-003 B-002 B-001"
    tab.click("Solution")
    expect listed_codes(tab) == "B-001 B-003 B-004 B-002 B-006 B-005"
  })
}

test "a search may have 1,000 characters, and no more" {
  play(() => {
    (ann, longest) = (analyst_with_bottles(), "quinine ".repeat(125))
    expect ann.send(Server.listing.page(Query { search: longest }, march_first)).total == 2
    expect ann.send(Server.listing.page(Query { search: "{longest}q" }, march_first)) fails e
      and e.message == "Keep a search to 1,000 characters."
    expect ann.open_tab("/?search={"q".repeat(1_001)}")
      .is_visible("Keep a search to 1,000 characters.")
  })
}

test "an empty register says so, and a long one comes in pages" {
  play(() => {
    ann = invited("ann")
    tab = ann.open_tab("/")
    expect tab.is_visible("No bottles have been recorded yet.")
    for _ in 0..27 { _ = ann.send(Server.bottles.record(stock())) }
    tab.visit("/?page=2")
    expect listed_codes(tab) == "B-002 B-001"
  })
}

test "a corrected bottle's line still says who recorded it, and when" {
  play(() => {
    ann = analyst_with_bottles()
    wait(24h)
    correct(ann, reviewer("bo"), 1, stock(purity: 95))
    expect rows(ann.open_tab("/?search=k-77"), "Bottles") == [
      "B-001 Caffeine stock Corrected Caffeine in Methanol 100.2 mg at 95 %, to 100 mL 951.90 mg/L In use none Mar 1, 2027 ann",
    ]
  })
}

// B-002 and B-004 expire on 2 March, B-005 on the 9th, and B-004 is discarded. B-006 clashes.
fn aging_laboratory() -> TestClient {
  (ann, bo) = (analyst_with_bottles(), reviewer("bo"))
  correct(ann, bo, 2, Recipe { ..six_recipes()[1], use_by: march(2) })
  correct(ann, bo, 5, Recipe { ..six_recipes()[4], use_by: march(9) })
  correct(ann, bo, 6, Recipe { ..six_recipes()[5], prepared_on: day("2027-02-28") })
  dispose(ann, 4, :discarded)
  ann
}

test "bottles are filtered by state and by their mark, and sorted with no expiry as latest" {
  play(() => {
    ann = aging_laboratory()
    wait(48h)
    tab = ann.open_tab("/")
    tab.click("Expiry")
    expect listed_codes(tab) == "B-002 B-004 B-005 B-001 B-003 B-006"
    tab.click("Expiry")
    expect listed_codes(tab) == "B-006 B-003 B-001 B-005 B-004 B-002"

    tab.visit("/")
    tab.click(css(".toolbar button", text: "State"))
    tab.click("Expired")
    expect listed_codes(tab) == "B-002"
    tab.click("Discarded")
    expect listed_codes(tab) == "B-004 B-002"

    tab.visit("/?filter=state:in_use")
    expect listed_codes(tab) == "B-006 B-005 B-003 B-001"
    tab.click("Only “Check dates”")
    expect listed_codes(tab) == "B-006"
    tab.reload()
    expect listed_codes(tab) == "B-006" and tab.is_checked("Only “Check dates”")
    tab.click("Only “Check dates”")
    expect listed_codes(tab) == "B-006 B-005 B-003 B-001"
  })
}

test "a bottle expires at the reader's midnight, even on a screen that was left open" {
  play(() => {
    _ = aging_laboratory()
    wait(29h + 57m)  // It's 23:57 on 2 March in Tokyo, and 14:57 in UTC.
    tab = open_blank_tab(browser: "tokyo")
    tab.set_time_zone("Asia/Tokyo")
    tab.visit("/?filter=state:expired")
    sign_in_by_form(tab, "ann", "a-password")
    expect listed_codes(tab) == ""
    wait(5m)
    expect listed_codes(tab) == "B-002" and tab.texts(css("tbody .state")) == ["Expired"]
    tab.click("B-002")
    expect tab.texts(css(".state")) == ["Expired"]
  })
}
