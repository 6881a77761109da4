import test_tabs { css, open_blank_tab, wait }
import server/scenarios { move_clock }
import ./account { sign_in_by_form }
import ./bottles
import ./corrections
import ./fixtures { day, dilution, march, stock }
import ./main { play }
import ./people { invited }
import ./scenes {
  analyst_with_bottles, concentrations, correct, proposal, record_all, reviewer, rows,
  type_weighing,
}

test "tomorrow in UTC has come, from the first moment of today to the last" {
  now = march(10).start_of_day() + each(0ms, 24h - 1ms)
  expect [day("2000-01-01"), march(11), march(12), day("2099-12-31")].map(it => is_ahead(it, now))
    == [false, false, true, true]
}

test "a new bottle needs a date that has come, and can't be used up before it" with scenarios {
  play(() => {
    ann = invited("ann")
    (recipe, refusal) = each(
      (Recipe { ..stock(), prepared_on: none }, "Enter the date that it was prepared on."),
      (
        Recipe { ..stock(), prepared_on: march(3) },
        "“Prepared on” can't be 3 March 2027, which hasn't come yet.",
      ),
      (stock(use_by: day("2027-02-28")), "“Use by” can't be before “Prepared on”."),
    )

    expect ann.send(Server.bottles.preview(recipe)) is :impossible(reason) and reason == refusal
    expect ann.send(Server.bottles.record(recipe)) fails e and e.message == refusal
    expect ann.send(Server.bottles.record(Recipe {
      ..stock(),
      prepared_on: march(2),
      use_by: march(2),
    })) == 1
  })
}

test "a bottle with impossible dates isn't saved" with test_tabs, scenarios {
  play(() => {
    wait(24h * 9)
    ann = invited("ann")
    record_all(ann, [stock(), dilution(1, 10, 100, prepared_on: march(2))])
    expect ann.send(Server.bottles.record(dilution(2, 1, 100, prepared_on: march(1)))) fails e
      and e.message
        == "“Prepared on” is 1 March 2027, which is before B-002 was prepared on 2 March 2027."
    dates: List<(Day?, Day?)> = [(march(12), none), (march(10), march(9)), (none, none)]
    for (prepared_on, use_by) in dates {
      expect ann.send(Server.bottles.record(Recipe { ..stock(), prepared_on, use_by })) fails e
        and e.kind is :invalid
    }

    expect concentrations(ann) == "996.99 mg/L, 99.699 mg/L"
  })
}

test "a correction's dates are held to the same, and it can't remove one that's needed"
    with scenarios {
  play(() => {
    ann = analyst_with_bottles()
    (recipe, refusal) = each(
      (Recipe { ..stock(), prepared_on: none }, "“Prepared on” can be corrected, but not removed."),
      (
        Recipe { ..stock(), prepared_on: march(3) },
        "“Prepared on” can't be 3 March 2027, which hasn't come yet.",
      ),
      (stock(use_by: day("2027-02-28")), "“Use by” can't be before “Prepared on”."),
    )

    expect ann.send(Server.corrections.preview(1, recipe)) is :impossible(why) and why == refusal
    expect proposal(ann, 1, recipe) fails e and e.message == refusal
  })
}

test "a clock that's set back stops no correction that leaves the date alone" with scenarios {
  play(() => {
    ann = analyst_with_bottles()
    move_clock(-72h)
    expect ann.send(Server.corrections.preview(1, stock(purity: 95))) is :possible(_)
    expect proposal(ann, 1, stock(purity: 95)) == 1
  })
}

test "the form starts at the reader's today, which the server takes" with scenarios, test_tabs {
  play(() => {
    _ = analyst_with_bottles()
    wait(2h)
    (zone, today) = each(("Pacific/Kiritimati", "2027-03-02"), ("Etc/GMT+12", "2027-02-28"))
    tab = open_blank_tab(browser: "abroad")
    tab.set_time_zone(zone)
    tab.visit("/bottles/new")
    sign_in_by_form(tab, "ann", "a-password")
    expect (tab.value("Prepared on"), tab.value("Use by (optional)")) == (today, "")
    type_weighing(tab)
    tab.click("Record")
    expect tab.address() == "/bottles/7"
  })
}

test "a date is from 2000 to 2099" with scenarios, test_tabs {
  play(() => {
    tab = invited("ann").open_tab("/bottles/new")
    type_weighing(tab)
    tab.type("Prepared on", "1999-12-31")
    tab.type("Use by (optional)", "2100-01-01")
    tab.click("Record")
    expect tab.texts(css(".field-error")) == List.filled(2, "Enter a date from 2000 to 2099.")
    tab.type("Prepared on", "2000-01-01")
    tab.type("Use by (optional)", "2099-12-31")
    tab.click("Record")
    expect tab.texts(css(".facts div"))[7..]
      == ["Prepared on 1 January 2000", "Use by 31 December 2099"]
  })
}

test "the correction form starts at the bottle's dates, and shows their change"
    with scenarios, test_tabs {
  play(() => {
    ann = analyst_with_bottles()
    wait(48h)
    tab = ann.open_tab("/bottles/2/correct")
    expect tab.value("Prepared on") == "2027-03-01"
    tab.type("Prepared on", "")
    expect tab.texts(css("aside")) == ["“Prepared on” can be corrected, but not removed."]
    tab.type("Prepared on", "2027-02-27")
    tab.type("Use by (optional)", "2027-06-30")
    expect rows(tab, "Proposal")
      == ["Prepared on 1 March 2027 27 February 2027", "Use by — 30 June 2027"]
  })
}

test "a correction's preview says that a date hasn't come yet, but takes tomorrow"
    with scenarios, test_tabs {
  play(() => {
    ann = analyst_with_bottles()
    correct(ann, reviewer("bo"), 1, stock(use_by: march(1)))
    tab = ann.open_tab("/bottles/6/correct")
    tab.type("Prepared on", "2027-03-03")
    expect tab.texts(css("aside"))
      == ["“Prepared on” can't be 3 March 2027, which hasn't come yet."]
    tab.type("Prepared on", "2027-03-02")
    expect tab.texts(css(".clash")) == ["Would be marked Check dates: B-006"]
  })
}
