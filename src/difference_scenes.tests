// How the screens and the refusals give an old value and a new one.
import test_tabs { BrowserTab, css }
import server/scenarios
import ../share/recipe { Recipe }
import ./fixtures { dilution, weighing }
import ./main { play }
import ./people { invited }
import ./scenes {
  approve, correct, proposal, recipe_of, record_all, reviewer, rows, two_round_stocks,
}

with scenarios, test_tabs

// Opens a bottle's page, and returns what the newest entry in its history says has changed.
fn last_change(tab: BrowserTab, number: Int) -> Text {
  tab.visit("/bottles/{number}")
  tab.texts(css(".history .changes"))[0]
}

test "a new unit changes how a bottle reads, but no concentration" {
  set_time_limit(120s)
  play(() => {
    (ann, bo) = two_round_stocks()
    correct(ann, bo, 1, Recipe { ..recipe_of(ann, 1), unit: :g_per_l })
    tab = ann.open_tab("/corrections/1")
    expect rows(tab, "Bottles reached") == ["B-001 Stock 1000.0 mg/L 1.0000 g/L none"]
    expect last_change(tab, 1) == "Shown in mg/L → g/L"
    expect last_change(tab, 2) == "Recorded as 100.00 mg/L"
    expect tab.texts(css(".working")) == ["1.0000 g/L × 1 mL ÷ 10 mL"]
  })
}

test "a past date's list gives today's figure if that reads differently, or says it's corrected" {
  play(() => {
    (ann, bo) = two_round_stocks()
    (recipe, since) = each(
      (Recipe { ..recipe_of(ann, 1), unit: :g_per_l }, "now 1.0000 g/L"),
      (Recipe { ..recipe_of(ann, 1), name: "Renamed" }, "corrected since"),
    )

    correct(ann, bo, 1, recipe)
    tab = ann.open_tab("/?sort=code&day=2027-03-01")
    expect tab.texts(css("tbody .figure"))[0] == "1000.0 mg/L"
    expect tab.texts(css(".since")) == [since]
  })
}

test "a history tells two concentrations apart across units, where the table keeps five figures" {
  set_time_limit(120s)
  play(() => {
    (ann, bo) = two_round_stocks()
    correct(ann, bo, 1, Recipe { ..weighing("Caffeine", 1000.001, 100, 1000), unit: :g_per_l })
    tab = ann.open_tab("/corrections/1")
    expect rows(tab, "Bottles reached") == [
      "B-001 Stock 1000.0 mg/L 1.0000 g/L < 0.01 %",
      "B-002 Dilution 100.00 mg/L 100.00 mg/L < 0.01 %",
    ]
    expect last_change(tab, 1).ends_with("Concentration 1000.000 mg/L → 1.000001 g/L")
  })
}

test "two concentrations that would read alike get the figures that tell them apart" {
  set_time_limit(120s)
  play(() => {
    (ann, bo) = two_round_stocks()
    renaming = proposal(ann, 2, dilution(1, 1, 10, name: "Renamed"))
    correct(ann, bo, 1, weighing("Caffeine", 1000.001, 100, 1000))
    expect approve(bo, renaming) fails e
      and e.message.ends_with(". Concentration was 100.0000 mg/L, and is now 100.0001 mg/L.")

    tab = ann.open_tab("/corrections/{renaming}")
    expect rows(tab, "Changed since") == ["Concentration 100.0000 mg/L 100.0001 mg/L"]
    expect last_change(tab, 1)
      == "Mass 1000 mg → 1000.001 mg Concentration 1000.000 mg/L → 1000.001 mg/L"
    expect last_change(tab, 2) == "Concentration 100.0000 mg/L → 100.0001 mg/L"
    expect tab.texts(css(".figure")) == ["100.00 mg/L", "100.00 mg/L"]
    tab.visit("/?sort=code")
    expect tab.texts(css("tbody .figure"))[1] == "100.00 mg/L"

    correct(ann, bo, 1, weighing("Caffeine", 1000, 98, 1000))
    expect last_change(tab, 2) == "Concentration 100.00 mg/L → 98.000 mg/L"
  })
}

test "a change between two traces is put in words" {
  set_time_limit(120s)
  play(() => {
    (ann, bo, trace) = (invited("ann"), reviewer("bo"), weighing("Caffeine", 0.001, 0.5, 100_000))
    record_all(ann, [trace])
    renaming = proposal(ann, 1, Recipe { ..trace, name: "Renamed" })
    correct(ann, bo, 1, weighing("Caffeine", 0.001, 0.4, 100_000))

    words = "changed and is still below 0.1 ng/L"
    tab = ann.open_tab("/corrections/{renaming}")
    expect rows(tab, "Changed since") == ["Purity 0.5 % 0.4 %", "Concentration < 0.1 ng/L {words}"]
    expect last_change(tab, 1) == "Purity 0.5 % → 0.4 % Concentration {words}"
    expect approve(bo, renaming) fails e and e.message.ends_with(". Concentration {words}.")
  })
}

test "a trace that becomes a figure is given as one, with no percentage" {
  set_time_limit(120s)
  play(() => {
    (ann, bo) = two_round_stocks()
    record_all(ann, [weighing("Caffeine", 0.001, 0.5, 100_000)])
    correct(ann, bo, 5, weighing("Caffeine", 0.001, 1, 100_000))
    tab = ann.open_tab("/corrections/1")
    expect rows(tab, "Bottles reached") == ["B-005 Stock < 0.1 ng/L 0.00000010000 mg/L —"]
    expect last_change(tab, 5) == "Purity 0.5 % → 1 % Concentration < 0.1 ng/L → 0.00000010000 mg/L"
  })
}

test "a weighing that becomes a dilution shows the fields that go and come, and its new substance" {
  set_time_limit(120s)
  play(() => {
    (ann, bo) = two_round_stocks()
    number = proposal(ann, 3, Recipe { ..recipe_of(ann, 3), method: dilution(1, 5, 100).method })
    tab = bo.open_tab("/corrections/{number}")
    expect rows(tab, "Proposal") == [
      "Substance Atrazine —",
      "Mass 50 mg —",
      "Purity 100 % —",
      "Diluted from — B-001",
      "Aliquot — 5 mL",
    ]
    expect rows(tab, "Bottles reached") == [
      "B-003 Stock Becomes Caffeine 500.00 mg/L 50.000 mg/L −90.00 %",
      "B-004 Dilution Becomes Caffeine 50.000 mg/L 5.0000 mg/L −90.00 %",
    ]

    tab.click("Approve")
    for bottle in [3, 4] {
      expect last_change(tab, bottle).contains("Substance Atrazine → Caffeine")
    }

    expect tab.texts(css(".provenance"))[0].starts_with("C-001, inherited from B-003")
  })
}
