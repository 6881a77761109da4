// What a screen shows between a date being picked and the server's answer for it.
import test_server
import test_tabs { BrowserTab, css, wait }
import server/scenarios { TestClient }
import ./fixtures { dilution, march }
import ./main { play }
import ./scenes { analyst_with_bottles, correct, dispose, reviewer }

with scenarios, test_tabs

// B-005 is 4.9850 mg/L on 1 March, and 9.9699 mg/L on the 2nd. This returns on the 3rd, when it's
// 19.940 mg/L and discarded.
fn changing_register() -> TestClient {
  (ann, bo) = (analyst_with_bottles(), reviewer("bo"))
  wait(24h)
  correct(ann, bo, 5, dilution(3, 5, 50, name: "Renamed", use_by: march(1)))
  wait(24h)
  correct(ann, bo, 5, dilution(3, 10, 50, name: "Renamed again"))
  dispose(ann, 5, :discarded)
  ann
}

test "today's figure isn't given as a past date's while the server can't be reached" {
  set_time_limit(120s)
  play(() => {
    tab = changing_register().open_tab("/bottles/5")
    expect tab.texts(css(".bottle-label .figure")) == ["19.940 mg/L"]
    tab.set_network(:offline)
    tab.type("As it stood on", "2027-03-01")
    wait(2m)
    expect not tab.has_text(css("main"), "mg/L")
    tab.click("Dismiss")
    for is_printing in [true, false] {
      tab.set_printing(is_printing)
      expect tab.texts(css("main .notice p")) == [
        "Waiting for what the register said at the end of Mar 1, 2027 (UTC time).",
        "The server hasn't answered for this date yet, so nothing is shown for it. "
          + "The answer will appear by itself.",
      ]
    }

    tab.set_network(:ok)
    wait(10s)
    expect tab.texts(css(".bottle-label .figure")) == ["4.9850 mg/L"]
    expect not tab.has_text(css("main"), "hasn't answered")
  })
}

test "today's figure isn't given as a past date's while a server hangs" {
  set_time_limit(120s)
  play(() => {
    tab = changing_register().open_tab("/bottles/5")
    tab.set_network(:lost_reply(test_server.every_time), only: "/_calls/")
    tab.type("As it stood on", "2027-03-01")
    for pause in [1s, 10s, 1m] {
      wait(pause)
      expect not tab.has_text(css("main"), "mg/L") and tab.has_text(css("main"), "hasn't answered")
    }

    tab.set_network(:ok)
    wait(10s)
    expect tab.texts(css(".bottle-label .figure")) == ["4.9850 mg/L"]
  })
}

test "a past date's state isn't given as today's" {
  set_time_limit(120s)
  play(() => {
    tab = changing_register().open_tab("/bottles/5?day=2027-03-01")
    expect tab.texts(css(".state")) == ["In use"]
    tab.set_network(:offline)
    tab.click("Back to the present")
    wait(10s)
    expect not tab.is_visible("In use") and not tab.is_visible("Dilute")
    expect tab.has_text(css("main"), "The server hasn't answered")
    tab.set_network(:ok)
    wait(10s)
    expect tab.texts(css(".state")) == ["Discarded"]
  })
}

// B-005 is different on each of these. The last is the present.
const dates: List<Text> = ["2027-02-28", "2027-03-01", "2027-03-02", ""]

fn shown(tab: BrowserTab) -> Text { "{tab.title()}: {tab.texts(css("main")).join("")}" }

fn pick(tab: BrowserTab, date: Str) {
  tab.type("As it stood on", date)
  wait(1s)
}

// Anything that's left of the date before would differ from one such date to the next.
test "nothing of one date stays on a screen that has been asked for another" {
  set_time_limit(5m)
  (address, query) = each(("/bottles/5", "bottles/dated"), ("/", "listing/page"))
  is_hanging = each(true, false)
  play(() => {
    tab = changing_register().open_tab(address)
    for asked in dates {
      pick(tab, asked)
      answer = shown(tab)
      var meanwhile = Set<Text>()
      for earlier in dates.filter(it => it != asked) {
        pick(tab, earlier)
        if is_hanging {
          tab.set_network(:late_reply(20s), only: query)
        } else {
          tab.set_network(:offline)
        }

        pick(tab, asked)
        _ = meanwhile.add(shown(tab))
        expect not tab.has_text(css("main"), "This is what the register said")
        tab.set_network(:ok)
        wait(25s)
        expect shown(tab) == answer
      }

      expect meanwhile.keys()[1..] == []
    }
  })
}
