import test_tabs { css }
import server/scenarios
import ./bottles
import ./corrections
import ./fixtures { day, dilution, march, six_recipes, stock }
import ./main { play }
import ./scenes { analyst_with_bottles, approve, correct, deciding, proposal, reviewer }

with scenarios, test_tabs

test "a source's later date marks its own dilutions, with no entry, until it's put back" {
  play(() => {
    (ann, bo) = (analyst_with_bottles(), reviewer("bo"))
    tab = ann.open_tab("/bottles/1/correct")
    tab.type("Prepared on", "2027-03-02")
    expect tab.is_visible("Would reach only B-001")
    expect tab.texts(css(".clash")) == ["Would be marked Check dates: B-003, B-006"]

    correct(ann, bo, 1, Recipe { ..stock(), prepared_on: march(2) })
    tab.visit("/?sort=code")
    expect tab.texts(css("tr:has(.check-dates) .row-link")) == ["B-003", "B-006"]
    tab.click("B-003")
    expect tab.texts(css(".clash")) == [
      "Check dates. “Prepared on” is 1 March 2027, which is before B-001 was prepared on 2 March 2027.",
    ]
    expect ann.send(Server.bottles.page(3)).version == 1

    correct(ann, bo, 1, stock())
    tab.visit("/")
    expect tab.count(css(".check-dates")) == 0
  })
}

test "a bottle's page gives both reasons, if it's both too early and too late" {
  play(() => {
    (ann, bo) = (analyst_with_bottles(), reviewer("bo"))
    correct(ann, bo, 1, Recipe {
      ..stock(),
      prepared_on: day("2027-02-01"),
      use_by: day("2027-02-28"),
    })

    correct(ann, bo, 3, Recipe { ..six_recipes()[2], prepared_on: march(2) })
    expect ann.send(Server.bottles.page(5)).clash
      == "“Prepared on” is 1 March 2027, which is before B-003 was prepared on 2 March 2027, "
        + "and after B-003's expiry on 28 February 2027."
  })
}

test "an approval is refused if it would mark a bottle that the reviewer wasn't told of" {
  play(() => {
    (ann, bo) = (analyst_with_bottles(), reviewer("bo"))
    number = proposal(ann, 1, Recipe { ..stock(), prepared_on: march(2) })
    behind = deciding(bo, number, :approved)
    _ = ann.send(Server.bottles.record(dilution(1, 1, 10)))
    expect bo.send(behind) fails e and e.message.starts_with("The bottles that this reaches")
    expect bo.send(Server.corrections.review(number)).to_check == [3, 6, 7]
    approve(bo, number)
  })
}
