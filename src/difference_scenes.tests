// How the screens and the refusals give an old value and a new one.
import test_tabs { BrowserTab, css }
import server/scenarios
import ../share/recipe { Recipe }
import ./fixtures { dilution, weighing }
import ./main { play }
import ./people { invited }
import ./scenes { approve, correct, proposal, record_all, reviewer, rows }

with scenarios, test_tabs

// Opens a bottle's page, and returns what the newest entry in its history says has changed.
fn last_change(tab: BrowserTab, number: Int) -> Text {
  tab.visit("/bottles/{number}")
  tab.texts(css(".history .changes"))[0]
}

test "two concentrations that would read alike get the figures that tell them apart" {
  set_time_limit(120s)
  play(() => {
    (ann, bo) = (invited("ann"), reviewer("bo"))
    record_all(ann, [weighing("Caffeine", 1000, 100, 1000), dilution(1, 1, 10)])
    renaming = proposal(ann, 2, dilution(1, 1, 10, name: "Renamed"))
    correct(ann, bo, 1, weighing("Caffeine", 1000.001, 100, 1000))
    expect approve(bo, renaming) fails e
      and e.message.ends_with(". Concentration was 100.0000 mg/L, and is now 100.0001 mg/L.")

    tab = ann.open_tab("/corrections/{renaming}")
    expect rows(tab, "Changed since") == ["Concentration 100.0000 mg/L 100.0001 mg/L"]
    expect last_change(tab, 1)
      == "Mass 1000 mg → 1000.001 mg Concentration 1000.000 mg/L → 1000.001 mg/L"
    expect last_change(tab, 2) == "Concentration 100.0000 mg/L → 100.0001 mg/L"
    expect tab.texts(css(".figure")) == ["100.00 mg/L", "100.00 mg/L"]
    tab.visit("/")
    expect tab.texts(css("tbody .figure"))[0] == "100.00 mg/L"

    correct(ann, bo, 1, weighing("Caffeine", 1000, 98, 1000))
    expect last_change(tab, 2) == "Concentration 100.00 mg/L → 98.000 mg/L"
  })
}

test "a change between two traces is put in words" {
  set_time_limit(120s)
  play(() => {
    (ann, bo, trace) = (invited("ann"), reviewer("bo"), weighing("Caffeine", 0.001, 0.5, 100_000))
    record_all(ann, [trace])
    renaming = proposal(ann, 1, Recipe { ..trace, name: "Renamed" })
    correct(ann, bo, 1, weighing("Caffeine", 0.001, 0.4, 100_000))

    words = "changed and is still below 0.1 ng/L"
    tab = ann.open_tab("/corrections/{renaming}")
    expect rows(tab, "Changed since") == ["Purity 0.5 % 0.4 %", "Concentration < 0.1 ng/L {words}"]
    expect last_change(tab, 1) == "Purity 0.5 % → 0.4 % Concentration {words}"
    expect approve(bo, renaming) fails e and e.message.ends_with(". Concentration {words}.")
  })
}
