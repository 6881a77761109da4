// The ticket's cases of what could mislead a reader. Each begins where the one before it ended. Ann
// is the analyst, and Bo is the reviewer.
import test_server
import test_tabs { css, wait }
import server/scenarios { TestClient }
import ../share/recipe { Mass, Name, Purity, Recipe, Volume, Weighing }
import ./account { joined }
import ./bottles
import ./fixtures { dilution, stock }
import ./main { play }
import ./scenes { correct, reviewer }

with scenarios, test_tabs

fn weighing(substance: Name, mass: Mass, purity: Purity, volume: Volume) -> Recipe {
  Recipe {
    ..stock(),
    name: "Stock",
    method: :weighing(Weighing { substance, mass, purity }),
    volume,
  }
}

fn record(analyst: TestClient, recipes: [Recipe]) {
  for recipe in recipes { _ = analyst.send(Server.bottles.record(recipe)) }
}

// Returns Ann and Bo, on 12 March.
pub fn three_days() -> (TestClient, TestClient) {
  wait(24h * 9)
  (ann, bo) = (joined("ann"), reviewer("bo"))
  record(ann, [weighing("Caffeine", 100, 100, 100), dilution(1, 10, 100)])
  record(ann, [weighing("Atrazine", 50, 100, 100), dilution(3, 1, 10)])
  wait(24h)
  correct(ann, bo, 1, weighing("Caffeine", 100, 98, 100))
  ann.send(Server.bottles.dispose(3, :discarded, "Used up"))
  wait(24h)
  (ann, bo)
}

test "case 1: today's figure isn't given as a past date's while the server can't be reached" {
  set_time_limit(120s)
  play(() => {
    tab = three_days().0.open_tab("/bottles/2")
    expect tab.texts(css(".bottle-label .figure")) == ["98.000 mg/L"]
    tab.set_network(:offline)
    tab.type("As it stood on", "2027-03-10")
    wait(2m)
    expect not tab.has_text(css("main"), "mg/L")
    tab.click("Dismiss")
    for is_printing in [true, false] {
      tab.set_printing(is_printing)
      expect tab.texts(css("main .notice p")) == [
        "Waiting for what the register said at the end of Mar 10, 2027 (UTC time).",
        "The server hasn't answered for this date yet, so nothing is shown for it. "
          + "The answer will appear by itself.",
      ]
    }

    tab.set_network(:ok)
    wait(10s)
    expect tab.texts(css(".bottle-label .figure")) == ["100.00 mg/L"]
    expect not tab.has_text(css("main"), "hasn't answered")
  })
}

test "case 1: nor while a server that hangs hasn't answered" {
  set_time_limit(120s)
  play(() => {
    tab = three_days().0.open_tab("/bottles/2")
    tab.set_network(:lost_reply(test_server.every_time), only: "/_calls/")
    tab.type("As it stood on", "2027-03-10")
    for pause in [1s, 10s, 1m] {
      wait(pause)
      expect not tab.has_text(css("main"), "mg/L") and tab.has_text(css("main"), "hasn't answered")
    }

    tab.set_network(:ok)
    wait(10s)
    expect tab.texts(css(".bottle-label .figure")) == ["100.00 mg/L"]
  })
}

test "case 2: nor is a past date's state given as today's" {
  set_time_limit(120s)
  play(() => {
    tab = three_days().0.open_tab("/bottles/3?day=2027-03-10")
    expect tab.texts(css(".state")) == ["In use"]
    tab.set_network(:offline)
    tab.click("Back to the present")
    wait(10s)
    expect not tab.is_visible("In use") and not tab.is_visible("Dilute")
    expect tab.has_text(css("main"), "The server hasn't answered")
    tab.set_network(:ok)
    wait(10s)
    expect tab.texts(css(".state")) == ["Discarded"]
  })
}
