// Amending a proposal, through the page.
import test_tabs { css, wait }
import server/scenarios
import ../share/recipe { Percent, Recipe }
import ./account { signed_in }
import ./amendments
import ./fixtures { dilution, stock }
import ./main { play }
import ./people { invited }
import ./scenes { amending, analyst_with_bottles, approve, proposal, reviewer, rows }

with scenarios, test_tabs

test "the form opens on what's now proposed, with its preview, and any field can be changed" {
  play(() => {
    ann = analyst_with_bottles()
    _ = proposal(ann, 3, dilution(1, 20, 100, name: "Intermediate"))
    ann.send(amending(1, seen: 0, dilution(1, 12.5, 100, name: "Intermediate")))
    tab = ann.open_tab("/corrections/1")
    tab.click("Amend")
    expect tab.value("Aliquot (mL)") == "12.5"
    expect rows(tab, "Bottles reached") == [
      "B-003 Intermediate 99.699 mg/L 124.62 mg/L +25.00 %",
      "B-005 Working standard 4.9850 mg/L 6.2312 mg/L +25.00 %",
    ]

    tab.type("Aliquot (mL)", "10")
    tab.type("Solvent", "Ethanol")
    expect tab.is_visible("Would reach only B-003")
    tab.type("Note", "It was the solvent.")
    tab.click("Save amendment")
    expect tab.address() == "/corrections/1" and rows(tab, "Proposal") == ["Solvent Water Ethanol"]

    // Going back opens the form afresh.
    tab.back()
    expect tab.value("Solvent") == "Ethanol" and tab.count(css(".notice")) == 0
  })
}

test "only a waiting proposal offers \"Amend\", to its proposer, reviewers and admins" {
  play(() => {
    (ann, bo, cy) = (analyst_with_bottles(), reviewer("bo"), invited("cy"))
    for purity in [95, 96] { _ = proposal(ann, 1, stock(purity: Percent(purity))) }
    expect [copy ann, copy bo, copy cy, signed_in("admin")].map(it => {
      it.open_tab("/corrections/1").is_visible("Amend")
    }) == [true, true, false, true]

    expect cy.open_tab("/corrections/1/amend").texts(css("h1"))
      == ["Only a reviewer or the person who proposed this can amend it."]

    approve(bo, 1)
    for number in [1, 2] {
      expect not ann.open_tab("/corrections/{number}").is_visible("Amend")
    }
  })
}

test "a form that has been overtaken is refused at every press, until it's started again" {
  play(() => {
    ann = analyst_with_bottles()
    tab = ann.open_tab("/corrections/{proposal(ann, 1, stock(purity: 59))}/amend")
    tab.type("Purity (%)", "95")
    tab.type("Note", "Digits swapped")
    reviewer("bo").send(amending(1, seen: 0, stock(purity: 59, mass: 102)))
    wait(each(0s, 15s))
    for _ in 0..2 {
      tab.click("Save amendment")
      expect tab.has_text(css("form"), "has been amended since you opened this form.")
      expect ["Mass (mg)", "Purity (%)"].map(it => tab.value(it)) == ["100.2", "95"]
    }

    tab.click("Start again")
    expect ["Mass (mg)", "Purity (%)"].map(it => tab.value(it)) == ["102", "59"]
    tab.type("Purity (%)", "95")
    tab.type("Note", "Digits swapped")
    tab.click("Save amendment")
    expect rows(tab, "Proposal") == ["Mass 100.2 mg 102 mg", "Purity 99.5 % 95 %"]
  })
}

test "an amendment is made once, whatever the network does" {
  play(() => {
    ann = analyst_with_bottles()
    tab = ann.open_tab("/corrections/{proposal(ann, 1, stock(purity: 59))}/amend")
    tab.type("Purity (%)", "95")
    tab.type("Note", "Digits swapped")
    tab.set_network(each(:lost_request(1), :lost_reply(1), :repeat(5s)))
    tab.click("Save amendment")
    wait(45s)
    expect tab.address() == "/corrections/1" and rows(tab, "Proposal") == ["Purity 99.5 % 95 %"]
    expect ann.send(Server.amendments.standing(1)).count == 1
  })
}

test "a reviewer whose screen has just been amended is stopped once" {
  play(() => {
    ann = analyst_with_bottles()
    tab = reviewer("bo").open_tab("/corrections/{proposal(ann, 1, stock(purity: 95))}")
    ann.send(amending(1, seen: 0, Recipe { ..stock(purity: 95), solvent: "Water" }))
    wait(each(0s, 15s))
    tab.click("Approve")
    expect tab.count(css(".outcome")) == 0
    expect rows(tab, "Proposal") == ["Purity 99.5 % 95 %", "Solvent Methanol Water"]
    tab.click("Approve")
    expect tab.count(css(".outcome")) == 1
  })
}
