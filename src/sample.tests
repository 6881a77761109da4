import test_tabs { css, wait }
import server/scenarios { move_clock }
import ./account { signed_in }
import ./bottles
import ./docket
import ./fixtures { day, noon, stock }
import ./main { play }
import ./people { invited }
import ./scenes { analyst_with_bottles, reviewer, rows }

test "an admin loads the sample laboratory, once" with scenarios, test_tabs {
  play(() => {
    admin = signed_in("admin")
    tab = admin.open_tab("/")
    tab.click("Load the sample laboratory")
    tab.click("Load it")
    expect tab.count(css("tbody tr")) == 17 and not tab.is_visible("Load the sample laboratory")
    expect ["In use", "Expired", "Discarded"].map(it => tab.count(css(".state", text: it)))
      == [14, 2, 1]
    expect admin.send(Server.docket.list()).map(it => "{it.status.name} {it.reached}")
      == ["approved 6", "approved 2", "rejected 0", "out_of_date 0", "approved 3", "waiting 5"]
    expect admin.send(Server.sample.load()) fails e and e.kind is :forbidden
  })
}

// This is the example in README.md.
test "the sample's waiting correction reaches its descendants, and the day before keeps its figures"
    with scenarios, test_tabs {
  set_time_limit(120s)
  play(() => {
    tab = signed_in("admin").open_tab("/")
    tab.click("Load the sample laboratory")
    tab.click("Load it")
    tab.click(css("nav a[href='/corrections']"))
    tab.click("C-006")
    expect rows(tab, "Proposal") == ["Purity 98.9 % 97.6 %"]
    expect tab.is_visible("Would reach B-006 and 4 descendants")
    expect tab.texts(css(".reached .code")) == ["B-006", "B-007", "B-008", "B-009", "B-017"]
    expect tab.texts(css("del.figure"))
      == ["994.14 mg/L", "9.9414 mg/L", "99.414 µg/L", "99.414 ng/L", "49.707 µg/L"]
    expect rows(tab, "Bottles reached").all(row => row.ends_with(" −1.31 %"))

    tab.click("Approve")
    tab.click("B-009")
    expect tab.texts(css(".history .changes"))[0] == "Concentration 99.414 ng/L → 98.108 ng/L"
    expect tab.texts(css(".provenance"))[0]
      .starts_with("C-006, inherited from B-006 Atrazine stock")
    expect tab.texts(css(".provenance strong"))[..2] == ["Hannah Weiss", "Admin"]
    tab.visit("/?search=atrazine&sort=code")
    expect tab.texts(css("tbody .figure"))
      == ["981.08 mg/L", "9.8108 mg/L", "98.108 µg/L", "98.108 ng/L", "49.054 µg/L"]
    expect tab.texts(css("tbody .state"))[2] == "Discarded"

    for (bottle, then, now) in [
      (9, "99.414 ng/L", "98.108 ng/L"), (17, "49.707 µg/L", "49.054 µg/L"),
    ] {
      tab.visit("/bottles/{bottle}")
      tab.type("As it stood on", "2027-02-28")
      wait(1s)
      expect tab.texts(css(".bottle-label .figure")) == [then]
      expect tab.is_visible("Under review at the time. This bottle would be changed by C-006.")
      expect tab.is_visible("Corrected since. After C-006, the register now gives {now}.")
    }
  })
}

test "the sample is only for an admin, and only for an empty register" with scenarios, test_tabs {
  play(() => {
    for person in [invited("cy"), reviewer("bo")] {
      expect not person.open_tab("/").is_visible("Load the sample laboratory")
      expect person.send(Server.sample.load()) fails e and e.kind is :forbidden
    }

    _ = analyst_with_bottles()
    expect signed_in("admin").send(Server.sample.load()) fails e
      and e.message == "The sample can only go into an empty register."
  })
}

test "nobody shares a name with one of the sample's people, whichever came first" with scenarios {
  play(() => {
    admin = signed_in("admin")
    inviting = Server.people.invite("grace okafor", "grace@example.com", :analyst)
    if each(true, false) {
      admin.send(Server.sample.load())
      expect admin.send(inviting) fails e and e.message.starts_with("Someone already signs")
    } else {
      admin.send(inviting)
      expect admin.send(Server.sample.load()) fails e
        and e.message == "The sample can't be loaded, since it would sign as grace okafor."
      expect admin.send(Server.docket.list()).is_empty()
    }
  })
}

test "no work is dated before the sample's, even if the clock is set back" with scenarios {
  play(() => {
    admin = signed_in("admin")
    admin.send(Server.sample.load())
    move_clock(-72h)
    _ = admin.send(Server.bottles.record(Recipe { ..stock(), prepared_on: day("2027-02-26") }))
    dates = [17, 18].map(number => admin.send(Server.bottles.page(number)).history[0].signed.at)
    expect dates[0] < dates[1]
  })
}

pub fn sample_book(now: Moment) -> Register {
  var book = Register {}
  write_story(edit book, now)
  book
}

test "the sample is all in the past, and nobody in it decides on their own correction" {
  now = noon
  book = sample_book(now)
  expect book.bottles.all().values().all(bottle => bottle.latest().signed.at < now)
  for number, decision in book.decisions.all().to_map() {
    expect decision.signed.user_id != book.correction(number).signed.user_id
  }
}
