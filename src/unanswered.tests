// What a screen shows between a date being picked and the server's answer for it.
import test_tabs { BrowserTab, css, wait }
import server/scenarios { TestClient }
import ./fixtures { dilution, march }
import ./main { play }
import ./scenes { analyst_with_bottles, correct, dispose, reviewer }

with scenarios, test_tabs

// B-005 is different on each of these. The last is the present.
const dates: List<Text> = ["2027-02-28", "2027-03-01", "2027-03-02", ""]

fn changing_register() -> TestClient {
  (ann, bo) = (analyst_with_bottles(), reviewer("bo"))
  wait(24h)
  correct(ann, bo, 5, dilution(3, 5, 50, name: "Renamed", use_by: march(1)))
  wait(24h)
  correct(ann, bo, 5, dilution(3, 10, 50, name: "Renamed again"))
  dispose(ann, 5, :discarded)
  ann
}

fn shown(tab: BrowserTab) -> Text { "{tab.title()}: {tab.texts(css("main")).join("")}" }

fn pick(tab: BrowserTab, date: Str) {
  tab.type("As it stood on", date)
  wait(1s)
}

// Anything that's left of the date before would differ from one such date to the next.
test "nothing of one date stays on a screen that has been asked for another" {
  set_time_limit(5m)
  (address, query) = each(("/bottles/5", "bottles/dated"), ("/", "listing/page"))
  is_hanging = each(true, false)
  play(() => {
    tab = changing_register().open_tab(address)
    for asked in dates {
      pick(tab, asked)
      answer = shown(tab)
      var meanwhile = Set<Text>()
      for earlier in dates.filter(it => it != asked) {
        pick(tab, earlier)
        if is_hanging {
          tab.set_network(:late_reply(20s), only: query)
        } else {
          tab.set_network(:offline)
        }

        pick(tab, asked)
        _ = meanwhile.add(shown(tab))
        expect not tab.has_text(css("main"), "This is what the register said")
        tab.set_network(:ok)
        wait(25s)
        expect shown(tab) == answer
      }

      expect meanwhile.keys()[1..] == []
    }
  })
}
