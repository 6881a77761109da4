// The ticket's cases of what could mislead a reader. Each begins where the one before it ended. Ann
// is the analyst, and Bo is the reviewer.
import test_server
import test_tabs { BrowserTab, css, wait }
import server/scenarios { TestClient }
import ../share/recipe { Mass, Name, Purity, Recipe, Volume, Weighing }
import ./account { signed_in }
import ./fixtures { dilution, weighing }
import ./main { play }
import ./people { invited }
import ./sample
import ./scenes {
  approve, correct, dispose, download, is_left_of, proposal, recipe_of, record_all, reviewer, rows,
  sheet_rows, type_dilution,
}

with scenarios, test_tabs

// Returns Ann and Bo, on 12 March.
fn three_days() -> (TestClient, TestClient) {
  wait(24h * 9)
  (ann, bo) = (invited("ann"), reviewer("bo"))
  record_all(ann, [weighing("Caffeine", 100, 100, 100), dilution(1, 10, 100)])
  record_all(ann, [weighing("Atrazine", 50, 100, 100), dilution(3, 1, 10)])
  wait(24h)
  correct(ann, bo, 1, weighing("Caffeine", 100, 98, 100))
  dispose(ann, 3, :discarded)
  wait(24h)
  (ann, bo)
}

test "case 1: today's figure isn't given as a past date's while the server can't be reached" {
  set_time_limit(120s)
  play(() => {
    tab = three_days().0.open_tab("/bottles/2")
    expect tab.texts(css(".bottle-label .figure")) == ["98.000 mg/L"]
    tab.set_network(:offline)
    tab.type("As it stood on", "2027-03-10")
    wait(2m)
    expect not tab.has_text(css("main"), "mg/L")
    tab.click("Dismiss")
    for is_printing in [true, false] {
      tab.set_printing(is_printing)
      expect tab.texts(css("main .notice p")) == [
        "Waiting for what the register said at the end of Mar 10, 2027 (UTC time).",
        "The server hasn't answered for this date yet, so nothing is shown for it. "
          + "The answer will appear by itself.",
      ]
    }

    tab.set_network(:ok)
    wait(10s)
    expect tab.texts(css(".bottle-label .figure")) == ["100.00 mg/L"]
    expect not tab.has_text(css("main"), "hasn't answered")
  })
}

test "case 1: nor while a server that hangs hasn't answered" {
  set_time_limit(120s)
  play(() => {
    tab = three_days().0.open_tab("/bottles/2")
    tab.set_network(:lost_reply(test_server.every_time), only: "/_calls/")
    tab.type("As it stood on", "2027-03-10")
    for pause in [1s, 10s, 1m] {
      wait(pause)
      expect not tab.has_text(css("main"), "mg/L") and tab.has_text(css("main"), "hasn't answered")
    }

    tab.set_network(:ok)
    wait(10s)
    expect tab.texts(css(".bottle-label .figure")) == ["100.00 mg/L"]
  })
}

test "case 2: nor is a past date's state given as today's" {
  set_time_limit(120s)
  play(() => {
    tab = three_days().0.open_tab("/bottles/3?day=2027-03-10")
    expect tab.texts(css(".state")) == ["In use"]
    tab.set_network(:offline)
    tab.click("Back to the present")
    wait(10s)
    expect not tab.is_visible("In use") and not tab.is_visible("Dilute")
    expect tab.has_text(css("main"), "The server hasn't answered")
    tab.set_network(:ok)
    wait(10s)
    expect tab.texts(css(".state")) == ["Discarded"]
  })
}

test "case 3: Enter leaves the source alone, unless the arrow keys have moved to another" {
  set_time_limit(120s)
  play(() => {
    tab = three_days().0.open_tab("/bottles/2")
    tab.click("Dilute")
    type_dilution(tab, "1", "10")
    tab.click("Diluted from")
    tab.press("enter")
    expect tab.address() == "/bottles/5"
    expect tab.texts(css(".bottle-label p"))
      == ["Caffeine in Water", "9.8000 mg/L", "98.000 mg/L × 1 mL ÷ 10 mL"]

    tab.visit("/bottles/new?source=2")
    tab.click("Diluted from")
    for key in ["down", "down", "enter"] { tab.press(key) }
    expect tab.value("Diluted from") == "B-004 · Dilution · 50.000 mg/L"
  })
}

fn after_case_3() -> (TestClient, TestClient) {
  (ann, bo) = three_days()
  record_all(ann, [dilution(2, 1, 10)])
  (ann, bo)
}

// Returns what the field then holds, and what's said under it.
fn enter_source(tab: BrowserTab, typed: Str) -> (Text, List<Text>) {
  tab.type("Diluted from", typed)
  tab.press("enter")
  (tab.value("Diluted from"), tab.texts(css(".unusable")))
}

test "case 4: a whole code picks that bottle, or none and says why" {
  set_time_limit(120s)
  play(() => {
    tab = after_case_3().0.open_tab("/bottles/new?source=2")
    expect enter_source(tab, "B-003") == ("B-003", ["B-003 is discarded, so it can't be diluted."])
    expect enter_source(tab, "B-099") == ("B-099", ["No bottle matches that code."])
    expect enter_source(tab, "b-001") == ("B-001 · Stock · 980.00 mg/L", [])
    tab.visit("/bottles/5/correct")
    expect enter_source(tab, "B-003") == ("B-003 · Stock · 500.00 mg/L", [])
    tab.visit("/bottles/2/correct")
    expect enter_source(tab, "B-004")
      == ("B-004", ["B-004 can't be used, since the source has to be recorded before B-002."])
  })
}

const caffeine = "كافيين"
const atrazine = "أترازين"

fn after_case_5() -> (TestClient, TestClient) {
  (ann, bo) = after_case_3()
  record_all(ann, [weighing(caffeine, 100, 100, 100), dilution(6, 1, 10)])
  correct(ann, bo, 6, weighing(atrazine, 100, 100, 100))
  (ann, bo)
}

test "case 5: an Arabic change has its old value on the left, and is searched as it was typed" {
  set_time_limit(120s)
  play(() => {
    tab = after_case_5().0.open_tab("/")
    for number in [6, 7] {
      tab.visit("/bottles/{number}")
      expect is_left_of(tab, css("del", text: caffeine), css("ins", text: atrazine))
    }

    expect tab.has_text(css(".provenance"), "B-006 Stock (Substance {caffeine} → {atrazine})")
    (was, now) = (css(".summary bdi", text: caffeine), css(".summary bdi", text: atrazine))
    expect is_left_of(tab, was, now)
    tab.visit("/corrections")
    tab.type("Search", "{caffeine} → {atrazine}")
    wait(1s)
    expect tab.texts(css("tbody .code")) == ["C-002"] and is_left_of(tab, was, now)

    tab.visit("/?search={atrazine}")
    expect tab.texts(css("tbody .code")) == ["B-007", "B-006"]
    expect sheet_rows(download(tab), ["Substance"]) == [atrazine, atrazine]
  })
}

// Also returns the number of the proposal to rename B-009.
fn after_case_6() -> (TestClient, TestClient, Int) {
  (ann, bo) = after_case_5()
  record_all(ann, [weighing("Caffeine", 1000, 100, 1000), dilution(8, 1, 10)])
  renaming = proposal(ann, 9, dilution(8, 1, 10, name: "Renamed"))
  correct(ann, bo, 8, weighing("Caffeine", 1000.001, 100, 1000))
  (ann, bo, renaming)
}

fn last_change(tab: BrowserTab, number: Int) -> Text {
  tab.visit("/bottles/{number}")
  tab.texts(css(".history .changes"))[0]
}

test "case 6: two concentrations that would read alike get the figures that tell them apart" {
  set_time_limit(120s)
  play(() => {
    (ann, bo, renaming) = after_case_6()
    expect approve(bo, renaming) fails e
      and e.message.ends_with(". Concentration was 100.0000 mg/L, and is now 100.0001 mg/L.")

    tab = ann.open_tab("/corrections/{renaming}")
    expect rows(tab, "Changed since") == ["Concentration 100.0000 mg/L 100.0001 mg/L"]
    expect last_change(tab, 8)
      == "Mass 1000 mg → 1000.001 mg Concentration 1000.000 mg/L → 1000.001 mg/L"
    expect last_change(tab, 9) == "Concentration 100.0000 mg/L → 100.0001 mg/L"
    expect tab.texts(css(".figure")) == ["100.00 mg/L", "100.00 mg/L"]
    expect last_change(tab, 2) == "Concentration 100.00 mg/L → 98.000 mg/L"
    tab.visit("/")
    expect tab.texts(css("tbody .figure"))[0] == "100.00 mg/L"
  })
}

test "case 7: a change between two traces is put in words" {
  set_time_limit(120s)
  play(() => {
    (ann, bo, _) = after_case_6()
    trace = weighing("Caffeine", 0.001, 0.5, 100_000)
    record_all(ann, [trace])
    renaming = proposal(ann, 10, Recipe { ..trace, name: "Renamed" })
    correct(ann, bo, 10, weighing("Caffeine", 0.001, 0.4, 100_000))

    words = "changed and is still below 0.1 ng/L"
    tab = ann.open_tab("/corrections/{renaming}")
    expect rows(tab, "Changed since") == ["Purity 0.5 % 0.4 %", "Concentration < 0.1 ng/L {words}"]
    expect last_change(tab, 10) == "Purity 0.5 % → 0.4 % Concentration {words}"
    expect approve(bo, renaming) fails e and e.message.ends_with(". Concentration {words}.")
    expect sheet_rows(download(ann.open_tab("/")), ["Sample"]) == List<Text>.filled(10, "No")
  })
}

test "case 8: the spreadsheet's last column says which bottles are made up" {
  play(() => {
    signed_in("admin").send(Server.sample.load())
    (ann, bo) = (invited("ann"), reviewer("bo"))
    record_all(ann, [dilution(2, 1, 10)])
    correct(ann, bo, 1, Recipe { ..recipe_of(ann, 1), name: "Renamed" })

    sheet = download(ann.open_tab("/?sort=code"))
    expect sheet_rows(sheet, ["Sample"]) == List<Text>.filled(17, "Yes") + ["No"]
    expect sheet.lines()[0].ends_with(
      "No.,Name,Substance,Solvent,Made from,Concentration,Unit,Recorded by,Recorded at,"
        + "Prepared on,Expiry,State,Check dates,Sample"
    )

    expect sheet_rows(download(ann.open_tab("/?day=2027-01-20")), ["Sample"])
      == List<Text>.filled(10, "Yes")
  })
}
