import test_tabs { BrowserTab, css, open_blank_tab, wait }
import server/scenarios { TestClient, move_clock }
import ./account { sign_in_by_form }
import ./bottles
import ./fixtures { dilution, march, noon, signed_by, stock, two_families }
import ./ledger
import ./main { play }
import ./scenes {
  analyst_with_bottles, approve, as_recorded, correct, proposal, reviewer, with_new_purity,
}

test "a dilution never appears before its source, even if the clock was set back" {
  var book = two_families()
  _ = ledger.record(edit book, dilution(1, 1, 10), signed_by("ann", at: noon - 2h))
  expect before(book, each(noon - 1h, noon)).is_empty()
  expect before(book, noon + 1ms).bottles.size() == 7
}

test "nor does an amendment that names that source" {
  var book = two_families()
  late = ledger.record(edit book, stock(), signed_by("ann", at: noon + 2h))
  bottle = ledger.record(edit book, stock(), signed_by("ann"))
  number = ledger.propose(edit book, bottle, stock(purity: 95), "Misread", signed_by("ann"))
  ledger.amend(edit book, number, dilution(late, 1, 10), "Not weighed", signed_by("ann"))
  expect before(book, noon + 1h).correction(number).recipe == stock(purity: 95)
  expect before(book, noon + 3h).correction(number).recipe == dilution(late, 1, 10)
}

// Six bottles are recorded on March 1, and a correction is proposed on the 2nd. It's approved on
// the 3rd at 23:30 UTC, and a seventh bottle is recorded on the 4th.
fn four_days() -> TestClient {
  (ann, bo) = (analyst_with_bottles(), reviewer("bo"))
  wait(24h)
  number = proposal(ann, 1, stock(purity: 95))
  wait(38h + 30m)
  approve(bo, number)
  wait(12h)
  _ = ann.send(Server.bottles.record(dilution(1, 1, 10)))
  ann
}

fn figures(tab: BrowserTab) -> Text {
  wait(1s)  // The address waits for a pause in the typing.
  tab.texts(css("tbody .figure")).join(", ")
}

test "the register shows what it said at the end of any day" with scenarios, test_tabs {
  play(() => {
    tab = four_days().open_tab("/?sort=code")
    tab.type("As it stood on", "2027-02-28")
    expect figures(tab) == "" and tab.is_visible("No bottles had been recorded by then.")
    tab.type("As it stood on", "2027-03-01")
    expect figures(tab) == as_recorded and tab.count(css(".under-review")) == 0
    tab.type("As it stood on", "2027-03-02")
    expect figures(tab) == as_recorded and tab.count(css(".under-review")) == 4
    expect tab.texts(css(".past p"))
      == ["This is what the register said at the end of Mar 2, 2027 (UTC time)."]
    expect tab.texts(css(".since"))
      == ["now 951.90 mg/L", "now 95.190 mg/L", "now 4.7595 mg/L", "now 19.038 mg/L"]
    tab.type("As it stood on", "2027-03-03")
    expect figures(tab) == with_new_purity and tab.count(css(".since, .under-review")) == 0
    tab.type("As it stood on", "2031-01-01")
    expect figures(tab) == "{with_new_purity}, 95.190 mg/L"
    expect tab.has_text(css(".past"), "That isn't over yet")
    tab.click("Back to the present")
    expect figures(tab) == "{with_new_purity}, 95.190 mg/L" and tab.count(css(".past")) == 0
  })
}

test "a time counts to the end of its minute, in the reader's zone" with scenarios, test_tabs {
  play(() => {
    tab = four_days().open_tab("/?sort=code&day=2027-03-03")
    tab.type("At this time", "23:29")
    expect figures(tab) == as_recorded
    tab.type("At this time", "23:30")
    expect figures(tab) == with_new_purity

    berlin = open_blank_tab(browser: "berlin")
    berlin.set_time_zone("Europe/Berlin")
    berlin.visit("/?sort=code&day=2027-03-03")
    sign_in_by_form(berlin, "ann", "a-password")
    expect figures(berlin) == as_recorded
  })
}

test "a bottle that's opened from a past date stays at that date" with scenarios, test_tabs {
  play(() => {
    tab = four_days().open_tab("/?day=2027-03-03&minute=12:00")
    tab.click("B-005")
    expect tab.texts(css(".bottle-label p"))
      == ["Caffeine in Water", "4.9850 mg/L", "99.699 mg/L × 2.5 mL ÷ 50 mL"]
    expect tab.texts(css(".history .changes")) == ["Recorded as 4.9850 mg/L"]
    expect tab.is_visible("Corrected since. After C-001, the register now gives 4.7595 mg/L.")
    expect not tab.is_visible("Propose a correction")
    tab.click("B-001 · Caffeine stock 996.99 mg/L")
    expect tab.texts(css(".bottle-label .figure")) == ["996.99 mg/L"]

    tab.visit("/bottles/7?day=2027-03-03")
    expect tab.is_visible("This bottle hadn't been recorded by then.")
  })
}

test "a past date gives today's expiry too, just when that differs" with scenarios, test_tabs {
  play(() => {
    (ann, bo) = (analyst_with_bottles(), reviewer("bo"))
    for use_by in [march(20), march(9)] {
      wait(24h)
      correct(ann, bo, 1, Recipe { ..stock(), use_by })
    }

    tab = ann.open_tab("/bottles/5?day=2027-03-01")
    figure = "the register now gives 4.9850 mg/L"
    expect tab.is_visible(
      "Corrected since. After C-001, C-002, {figure}, and its expiry is now 9 March 2027."
    )

    correct(ann, bo, 1, stock())
    tab.reload()
    expect tab.is_visible("Corrected since. After C-001, C-002, C-003, {figure}.")
    tab.visit("/bottles/5?day=2027-03-02")
    expect tab.is_visible(
      "Corrected since. After C-002, C-003, {figure}, and it now has no expiry."
    )
  })
}

test "a past date keeps its own expiry, and says what that is now" with scenarios, test_tabs {
  set_time_limit(120s)
  play(() => {
    (ann, bo) = (analyst_with_bottles(), reviewer("bo"))
    correct(ann, bo, 1, stock(use_by: march(30)))
    wait(24h * 11)
    correct(ann, bo, 1, stock(use_by: march(5)))
    tab = ann.open_tab("/bottles/3?day=2027-03-11")
    expect tab.texts(css(".state, .expiry strong")) == ["In use", "30 March 2027"]
    expect tab.is_visible(
      "Corrected since. After C-002, the register now gives 99.699 mg/L, "
        + "and its expiry is now 5 March 2027."
    )
  })
}

test "no date shows half of an approval, even if the clock was set back" with scenarios, test_tabs {
  play(() => {
    (ann, bo) = (analyst_with_bottles(), reviewer("bo"))
    wait(5h)
    correct(ann, bo, 1, Recipe { ..stock(), notebook: "Page 1" })
    move_clock(-2h)  // from 14:00 to 12:00
    correct(ann, bo, 1, stock(purity: 95))

    tab = ann.open_tab("/?sort=code&day=2027-03-01&minute=13:00")
    expect figures(tab) == as_recorded
    tab.type("At this time", "14:00")
    expect figures(tab) == with_new_purity
  })
}
