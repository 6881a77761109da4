import test_tabs { css, wait }
import server/scenarios
import ../share/recipe { Percent, Recipe }
import ./fixtures { dilution, stock }
import ./main { play }
import ./scenes { amending, analyst_with_bottles, approve, correct, proposal, reviewer }

with scenarios, test_tabs

test "a history has the old and new values, who proposed and approved, and the ancestor" {
  play(() => {
    (ann, bo, cy) = (analyst_with_bottles(), reviewer("bo"), reviewer("cy"))
    number = proposal(ann, 1, stock(purity: 95))
    wait(24h)
    approve(bo, number)
    wait(25h)
    correct(bo, cy, 5, dilution(3, 5, 50, name: "Working standard"))

    tab = ann.open_tab("/bottles/5")
    expect tab.texts(css(".history .when"))
      == ["Mar 3, 2027 10:00 AM", "Mar 2, 2027 9:00 AM", "Mar 1, 2027 9:00 AM"]
    expect tab.texts(css(".history .changes")) == [
      "Aliquot 2.5 mL → 5 mL Concentration 4.7595 mg/L → 9.5190 mg/L",
      "Concentration 4.9850 mg/L → 4.7595 mg/L",
      "Recorded as 4.9850 mg/L",
    ]
    expect tab.texts(css(".history .provenance")) == [
      "C-002, a correction to this bottle Misread Proposed by bo on Mar 3, 2027, approved by cy",
      "C-001, inherited from B-001 Caffeine stock (Purity 99.5 % → 95 %) Misread "
        + "Proposed by ann on Mar 1, 2027, approved by bo",
      "By ann",
    ]

    tab.visit("/bottles/4")
    expect tab.texts(css(".history .changes")) == ["Recorded as 5000.0 µg/L"]
  })
}

test "a proposal lists its own amendments, and a history names each amender once" {
  play(() => {
    (ann, bo, cy, di) = (analyst_with_bottles(), reviewer("bo"), reviewer("cy"), reviewer("di"))
    for purity in [59, 60] { _ = proposal(ann, 1, stock(purity: Percent(purity))) }
    ann.send(amending(2, seen: 0, stock(purity: 61)))
    steps = [
      (copy cy, stock(purity: 95)),
      (copy ann, stock(purity: 95, mass: 102)),
      (copy cy, stock(purity: 96)),
      (bo, Recipe { ..stock(purity: 96), name: "Renamed" }),
    ]
    for seen, (person, recipe) in steps {
      wait(1h)
      person.send(amending(1, seen, recipe))
    }

    approve(di, 1)
    tab = ann.open_tab("/corrections/1")
    expect tab.texts(css(".history li")) == [
      "Mar 1, 2027 10:00 AM Purity 59 % → 95 % Misread again Amended by cy",
      "Mar 1, 2027 11:00 AM Mass 100.2 mg → 102 mg Misread again Amended by ann",
      "Mar 1, 2027 12:00 PM Mass 102 mg → 100.2 mg Purity 95 % → 96 % Misread again Amended by cy",
      "Mar 1, 2027 1:00 PM Name Caffeine stock → Renamed Misread again Amended by bo",
    ]

    tab.visit("/bottles/5")
    expect tab.texts(css(".history .provenance"))[0]
      == "C-001, inherited from B-001 Renamed (Name Caffeine stock → Renamed; Purity 99.5 % → 96 %) "
        + "Misread Proposed by ann on Mar 1, 2027, amended by cy, ann and bo, approved by di"
  })
}

test "a stock's name can't turn the figures in its descendants' histories backward" {
  play(() => {
    ann = analyst_with_bottles()
    correct(ann, reviewer("bo"), 1, Recipe { ..stock(purity: 95), name: "Stock\u{202e}" })
    expect not ann.open_tab("/bottles/5").texts(css(".provenance"))[0].contains("\u{202e}")
  })
}
