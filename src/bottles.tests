import test_tabs { css }
import server/scenarios { anonymous }
import ./account { joined }
import ./fixtures { dilution, stock }
import ./main { play }
import ./scenes { analyst_with_bottles }

with scenarios

test "bottles are numbered in the order that they're recorded" {
  play(() => {
    expect joined("ann").send(Server.bottles.record(stock())) == 1
    expect joined("bo").send(Server.bottles.record(stock())) == 2
    expect anonymous().send(Server.bottles.record(stock())) fails e and e.kind is :signed_out
  })
}

test "a weighing that no flask could hold is refused" {
  play(() => {
    expect joined("ann").send(Server.bottles.record(stock(mass: 200_001))) fails e
      and e.message == "That's over 2,000 mg in each mL. Check the mass and the volume."
  })
}

test "a dilution needs a source that exists, and an aliquot that's less than its volume" {
  play(() => {
    ann = joined("ann")
    _ = ann.send(Server.bottles.record(stock()))
    expect ann.send(Server.bottles.record(dilution(2, 10, 100))) fails e
      and e.message == "There's no bottle B-002 to dilute."
    expect ann.send(Server.bottles.record(dilution(1, each(100, 250), 100))) fails e
      and e.message == "The aliquot has to be less than the final volume."
    expect ann.send(Server.bottles.record(dilution(1, 10, 100))) == 2
  })
}

// ## Through the page

test "a bottle's screen shows its sum, what was typed, and just its own family" with test_tabs {
  play(() => {
    tab = analyst_with_bottles().open_tab("/")
    tab.click("B-005")
    expect tab.texts(css(".bottle-label p"))
      == ["Caffeine in Water", "4.9850 mg/L", "99.699 mg/L × 2.5 mL ÷ 50 mL"]
    expect tab.texts(css("[role=treeitem]")) == [
      "B-001 · Caffeine stock 996.99 mg/L",
      "B-003 · Intermediate 99.699 mg/L",
      "B-005 · Working standard 4.9850 mg/L",
      "B-006 · Spike 19.940 mg/L",
    ]
    expect tab.texts(css("[aria-level='3']")) == ["B-005 · Working standard 4.9850 mg/L"]

    tab.click(css("[aria-level='1']"))
    expect tab.texts(css(".working")) == ["100.2 mg × 99.5 % ÷ 100 mL"]
    expect tab.texts(css(".facts div")) == [
      "Name Caffeine stock", "Substance Caffeine", "Lot K-77", "Mass 100.2 mg", "Purity 99.5 %",
      "Final volume 100 mL", "Solvent Methanol", "Shown in mg/L",
    ]

    tab.visit("/bottles/7")
    expect tab.is_visible("There's no bottle B-007.")
  })
}
