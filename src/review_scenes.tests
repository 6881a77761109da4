// Deciding on a correction, through the page.
import test_tabs { becomes_true, css, wait }
import server/scenarios
import ../share/recipe { Percent, Recipe }
import ./bottles
import ./fixtures { dilution, stock, weighing }
import ./main { play }
import ./people { invited }
import ./scenes {
  analyst_with_bottles, approve, as_recorded, concentrations, correct, proposal, recipe_of,
  reviewer, rows, two_round_stocks, with_new_purity,
}

with scenarios, test_tabs

test "a reviewer sees every bottle that a correction reaches, and approves it" {
  play(() => {
    ann = analyst_with_bottles()
    _ = proposal(ann, 1, stock(purity: 95))
    wait(1m)
    _ = ann.send(Server.bottles.record(dilution(3, 1, 10, name: "Latecomer")))
    tab = reviewer("bo").open_tab("/corrections/1")
    reached: List<Text> = [
      "B-001 Caffeine stock 996.99 mg/L 951.90 mg/L −4.52 %",
      "B-003 Intermediate 99.699 mg/L 95.190 mg/L −4.52 %",
      "B-005 Working standard 4.9850 mg/L 4.7595 mg/L −4.52 %",
      "B-007 Latecomer Recorded after the proposal 9.9699 mg/L 9.5190 mg/L −4.52 %",
      "B-006 Spike 19.940 mg/L 19.038 mg/L −4.52 %",
    ]
    expect rows(tab, "Proposal") == ["Purity 99.5 % 95 %"]
    expect tab.is_visible("Would reach B-001 and 4 descendants")
    expect rows(tab, "Bottles reached") == reached
    expect tab.texts(css(".reason")) == ["Misread ann, Mar 1, 2027, 9:00 AM"]

    tab.click("Approve")
    expect tab.texts(css(".outcome")) == ["approved by bo, Mar 1, 2027, 9:01 AM"]
    expect concentrations(ann) == "{with_new_purity}, 9.5190 mg/L"

    // What it reached stays on record, whatever happens to those bottles later.
    correct(ann, reviewer("cy"), 3, dilution(2, 1, 10))
    tab.reload()
    expect tab.is_visible("Reached B-001 and 4 descendants") and not tab.is_visible("Approve")
    expect rows(tab, "Bottles reached") == reached
  })
}

test "a rejection needs a reason, and changes no concentration" {
  play(() => {
    ann = analyst_with_bottles()
    tab = reviewer("bo").open_tab("/corrections/{proposal(ann, 1, stock(purity: 95))}")
    tab.click("Reject")
    expect tab.is_visible("Say why you're rejecting it.")
    tab.type("Comment", "That's another lot's certificate.")
    tab.click("Reject")
    expect tab.texts(css(".outcome"))
      == ["rejected by bo, Mar 1, 2027, 9:00 AM That's another lot's certificate."]
    expect tab.is_visible("Reached no bottle")
    expect concentrations(ann) == as_recorded
  })
}

test "the proposer can only withdraw, and another analyst can only read" {
  play(() => {
    ann = analyst_with_bottles()
    _ = proposal(ann, 1, stock(purity: 95))
    other = invited("cy").open_tab("/corrections/1")
    expect other.is_visible("Only a reviewer can approve or reject a correction.")
    expect other.count(css(".decision")) == 0

    own = ann.open_tab("/corrections/1")
    expect own.texts(css(".decision button")) == ["Withdraw"]
    own.click("Withdraw")
    expect own.texts(css(".outcome")) == ["withdrawn by ann, Mar 1, 2027, 9:00 AM"]
  })
}

test "an approval that another overtakes is refused, and the difference is shown" {
  play(() => {
    (ann, cy) = (analyst_with_bottles(), reviewer("cy"))
    (slow, quick) = (proposal(ann, 1, stock(mass: 102)), proposal(ann, 1, stock(purity: 95)))
    tab = reviewer("bo").open_tab("/corrections/{slow}")
    tab.set_network(:late_request(2s))
    tab.click("Approve")
    approve(cy, quick)
    expect becomes_true(20s, () => tab.is_visible("This can't be approved."))
    expect tab.has_text(css("body"), "Not approved: B-001 has changed since this was proposed.")
    expect rows(tab, "Changed since")
      == ["Purity 99.5 % 95 %", "Concentration 996.99 mg/L 951.90 mg/L"]
    expect tab.texts(css(".notice .code")) == ["C-002"]
    expect tab.texts(css(".decision footer button")) == ["Reject"]
    expect concentrations(ann) == with_new_purity
  })
}

test "a proposal is out of date even if its bottle was changed back" {
  set_time_limit(120s)
  play(() => {
    (ann, bo) = two_round_stocks()
    _ = proposal(ann, 2, Recipe { ..recipe_of(ann, 2), name: "Renamed" })
    for purity in [98, 100] {
      correct(ann, bo, 1, weighing("Caffeine", 1000, Percent(purity), 1000))
    }

    tab = ann.open_tab("/corrections")
    expect rows(tab, "Corrections")[0]
      == "C-001 B-002 Dilution Name Dilution → Renamed 0 Mar 2, 2027 ann Out of date"
    tab.click("C-001")
    expect tab.has_text(css(".notice"), "B-002 has been changed by C-002, C-003.")
    expect tab.is_visible("Those changes cancel out.")
    tab.visit("/corrections/1/amend")
    expect tab.texts(css(".notice")) == [
      "This can't be amended: B-002 has changed since this was proposed. It was then changed back.",
    ]
  })
}

test "an approval is made once, whatever the network does" {
  play(() => {
    ann = analyst_with_bottles()
    tab = reviewer("bo").open_tab("/corrections/{proposal(ann, 1, stock(purity: 95))}")
    tab.set_network(each(:lost_request(1), :lost_reply(1), :repeat(5s)))
    tab.click("Approve")
    wait(45s)
    expect tab.texts(css(".outcome")) == ["approved by bo, Mar 1, 2027, 9:00 AM"]
      and not tab.has_text(css("body"), "already")
    expect ann.send(Server.bottles.page(5)).version == 2
  })
}

test "a reviewer is told if a new source changes what the descendants hold" {
  play(() => {
    _ = proposal(analyst_with_bottles(), 3, dilution(2, 10, 100, name: "Intermediate"))
    tab = reviewer("bo").open_tab("/corrections/1")
    expect rows(tab, "Proposal") == ["Diluted from B-001 B-002"]
    expect rows(tab, "Bottles reached") == [
      "B-003 Intermediate Becomes Quinine 99.699 mg/L 50.000 mg/L −49.85 %",
      "B-005 Working standard Becomes Quinine 4.9850 mg/L 2.5000 mg/L −49.85 %",
    ]
  })
}

test "a reviewer can page through all of a large family" {
  play(() => {
    ann = analyst_with_bottles()
    for _ in 0..22 { _ = ann.send(Server.bottles.record(dilution(1, 1, 10))) }
    tab = reviewer("bo").open_tab("/corrections/{proposal(ann, 1, stock(purity: 95))}")
    expect tab.is_visible("Would reach B-001 and 25 descendants")
    tab.click("Next page")
    expect rows(tab, "Bottles reached") == ["B-028 Dilution 99.699 mg/L 95.190 mg/L −4.52 %"]
  })
}
