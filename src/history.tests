import test_tabs { css, wait }
import server/scenarios
import ../share/recipe { Recipe }
import ./fixtures { dilution, stock }
import ./main { play }
import ./scenes { analyst_with_bottles, correct, deciding, proposal, reviewer }

with scenarios, test_tabs

test "a history has the old and new values, who proposed and approved, and the ancestor" {
  play(() => {
    (ann, bo, cy) = (analyst_with_bottles(), reviewer("bo"), reviewer("cy"))
    number = proposal(ann, 1, stock(purity: 95))
    wait(24h)
    bo.send(deciding(bo, number, :approved))
    wait(25h)
    correct(bo, cy, 5, dilution(3, 5, 50, name: "Working standard"))

    tab = ann.open_tab("/bottles/5")
    expect tab.texts(css(".history .when"))
      == ["Mar 3, 2027 10:00 AM", "Mar 2, 2027 9:00 AM", "Mar 1, 2027 9:00 AM"]
    expect tab.texts(css(".history .changes")) == [
      "Aliquot 2.5 mL → 5 mL Concentration 4.7595 mg/L → 9.5190 mg/L",
      "Concentration 4.9850 mg/L → 4.7595 mg/L",
      "Recorded as 4.9850 mg/L",
    ]
    expect tab.texts(css(".history .provenance")) == [
      "C-002, a correction to this bottle Misread Proposed by bo on Mar 3, 2027, approved by cy",
      "C-001, inherited from B-001 Caffeine stock (Purity 99.5 % → 95 %) Misread "
        + "Proposed by ann on Mar 1, 2027, approved by bo",
      "By ann",
    ]

    tab.visit("/bottles/4")
    expect tab.texts(css(".history .changes")) == ["Recorded as 5000.0 µg/L"]
  })
}

test "a stock's name can't turn the figures in its descendants' histories backward" {
  play(() => {
    ann = analyst_with_bottles()
    correct(ann, reviewer("bo"), 1, Recipe { ..stock(purity: 95), name: "Stock\u{202e}" })
    expect not ann.open_tab("/bottles/5").texts(css(".provenance"))[0].contains("\u{202e}")
  })
}
