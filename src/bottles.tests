import test_tabs { css, wait }
import server/scenarios { anonymous }
import ./fixtures { dilution, stock }
import ./main { play }
import ./people { invited }
import ./scenes { analyst_with_bottles, type_dilution, type_weighing }

with scenarios

test "bottles are numbered in the order that they're recorded" {
  play(() => {
    expect invited("ann").send(Server.bottles.record(stock())) == 1
    expect invited("bo").send(Server.bottles.record(stock())) == 2
    expect anonymous().send(Server.bottles.record(stock())) fails e and e.kind is :signed_out
  })
}

test "a weighing that no flask could hold is refused" {
  play(() => {
    expect invited("ann").send(Server.bottles.record(stock(mass: 200_001))) fails e
      and e.message == "That's over 2,000 mg in each mL. Check the mass and the volume."
  })
}

test "a dilution needs a source that exists, and an aliquot that's less than its volume" {
  play(() => {
    ann = invited("ann")
    _ = ann.send(Server.bottles.record(stock()))
    expect ann.send(Server.bottles.record(dilution(2, 10, 100))) fails e
      and e.message == "There's no bottle B-002 to dilute."
    expect ann.send(Server.bottles.record(dilution(1, each(100, 250), 100))) fails e
      and e.message == "The aliquot has to be less than the final volume."
    expect ann.send(Server.bottles.record(dilution(1, 10, 100))) == 2
  })
}

// ## Through the page

test "a bottle's screen shows its sum, what was typed, and just its own family" with test_tabs {
  play(() => {
    tab = analyst_with_bottles().open_tab("/")
    tab.click("B-005")
    expect tab.texts(css(".bottle-label p"))
      == ["Caffeine in Water", "4.9850 mg/L", "99.699 mg/L × 2.5 mL ÷ 50 mL"]
    expect tab.texts(css("[role=treeitem]")) == [
      "B-001 · Caffeine stock 996.99 mg/L",
      "B-003 · Intermediate 99.699 mg/L",
      "B-005 · Working standard 4.9850 mg/L",
      "B-006 · Spike 19.940 mg/L",
    ]
    expect tab.texts(css("[aria-level='3']")) == ["B-005 · Working standard 4.9850 mg/L"]

    tab.click(css("[aria-level='1']"))
    expect tab.texts(css(".working")) == ["100.2 mg × 99.5 % ÷ 100 mL"]
    expect tab.texts(css(".facts div")) == [
      "Name Caffeine stock", "Substance Caffeine", "Lot K-77", "Mass 100.2 mg", "Purity 99.5 %",
      "Final volume 100 mL", "Solvent Methanol", "Shown in mg/L", "Prepared on 1 March 2027",
    ]

    tab.visit("/bottles/7")
    expect tab.is_visible("There's no bottle B-007.")
  })
}

test "an analyst sees a weighing's concentration, records it and dilutes it" with test_tabs {
  play(() => {
    tab = invited("ann").open_tab("/")
    tab.click("Record a bottle")
    type_weighing(tab)
    expect tab.texts(css(".bottle-label .figure")) == ["1227.0 mg/L"]
    tab.click("Record")
    expect tab.address() == "/bottles/1" and tab.is_visible("Recorded. Write B-001 on the bottle.")

    tab.click("Dilute")
    expect tab.value("Diluted from") == "B-001 · Salt stock · 1227.0 mg/L"
    expect tab.texts(css(".fitness")) == ["In use, no expiry"]
    type_dilution(tab, "0.05", "100")
    tab.type("Show concentration in", "µg/L")
    tab.click("Record")
    expect tab.address() == "/bottles/2"
    expect tab.texts(css(".bottle-label .figure")) == ["613.48 µg/L"]
  })
}

test "a source is picked by searching, and typing over it takes the choice back" with test_tabs {
  play(() => {
    tab = analyst_with_bottles().open_tab("/bottles/new?source=1")
    type_dilution(tab, "5", "20")
    tab.type("Diluted from", "quinine")
    tab.press("escape")
    tab.click("Record")
    expect tab.address() == "/bottles/new?source=1"
      and tab.texts(css(".field-error")) == ["Pick a bottle from the list."]

    tab.type("Diluted from", "quinine stock")
    tab.click("B-002 · Quinine stock · 500.00 mg/L In use, no expiry")
    expect tab.texts(css(".bottle-label p"))
      == ["Quinine in Water", "125.00 mg/L", "500.00 mg/L × 5 mL ÷ 20 mL"]
  })
}

test "a mistake is explained, and what was typed stays" with test_tabs {
  play(() => {
    tab = invited("ann").open_tab("/bottles/new")
    type_weighing(tab)
    tab.type("Purity (%)", "980")
    tab.click("Record")
    expect tab.is_visible("Enter a purity above 0, up to 100 %.")
    tab.type("Purity (%)", "98")
    tab.type("Final volume (mL)", "0.1")
    expect tab.has_text(css("aside"), "That's over 2,000 mg in each mL.")
    expect tab.value("Name") == "Salt stock"
  })
}

test "a bottle is recorded once, whatever the network does" with test_tabs {
  play(() => {
    ann = invited("ann")
    tab = ann.open_tab("/bottles/new")
    type_weighing(tab)
    tab.set_network(each(:lost_request(1), :lost_reply(1), :repeat(5s)))
    tab.click("Record")
    wait(45s)
    expect tab.address() == "/bottles/1"
    expect ann.send(Server.bottles.page(2)) fails e and e.kind is :not_found
  })
}
