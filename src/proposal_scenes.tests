// Proposing a correction, through the page.
import test_tabs { css, wait }
import server/scenarios
import ./docket
import ./fixtures { stock }
import ./main { play }
import ./scenes {
  analyst_with_bottles, as_recorded, concentrations, correct, reviewer, rows, two_round_stocks,
}

with scenarios, test_tabs

test "an analyst sees every descendant that a correction would change, and proposes it" {
  play(() => {
    ann = analyst_with_bottles()
    tab = ann.open_tab("/bottles/3")
    tab.click("Propose a correction")
    tab.type("Aliquot (mL)", "12.5")
    expect tab.is_visible("Would reach B-003 and 1 descendant")
    expect rows(tab, "Proposal") == ["Aliquot 10 mL 12.5 mL"]
    expect rows(tab, "Bottles reached") == [
      "B-003 Intermediate 99.699 mg/L 124.62 mg/L +25.00 %",
      "B-005 Working standard 4.9850 mg/L 6.2312 mg/L +25.00 %",
    ]

    tab.type("Reason", "The notebook says 12.5 mL.")
    tab.click("Send for review")
    expect tab.address() == "/corrections/1" and tab.is_visible("The notebook says 12.5 mL.")
    expect concentrations(ann) == as_recorded
  })
}

test "a proposal needs a change and a reason" {
  play(() => {
    tab = analyst_with_bottles().open_tab("/bottles/1/correct")
    tab.type("Reason", "A slip")
    tab.click("Send for review")
    expect tab.is_visible("Nothing has been changed yet.")
    tab.type("Name", "Caffeine stock A")
    expect tab.is_visible("Would reach only B-001")
    tab.type("Reason", " ")
    tab.click("Send for review")
    expect tab.is_visible("Give a reason, in up to 1,000 characters.")
  })
}

test "of two mistakes, the preview and the refusal give the same one" {
  play(() => {
    (ann, _) = two_round_stocks()
    tab = ann.open_tab("/bottles/2/correct")
    tab.type("Aliquot (mL)", "10")
    tab.type("Reason", "A slip")
    for (prepared_on, refusal) in [
      ("2027-03-09", "“Prepared on” can't be 9 March 2027, which hasn't come yet."),
      ("2027-03-01", "The aliquot has to be less than the final volume."),
    ] {
      tab.type("Prepared on", prepared_on)
      tab.click("Send for review")
      expect tab.texts(css("aside, .form-error")) == [refusal, refusal]
    }

    expect ann.send(Server.docket.list()).is_empty()
  })
}

test "a form that was left open doesn't propose to undo someone else's correction" {
  play(() => {
    ann = analyst_with_bottles()
    tab = ann.open_tab("/bottles/1/correct")
    tab.type("Mass (mg)", "102")
    tab.type("Reason", "A slip")
    correct(ann, reviewer("bo"), 1, stock(purity: 95))
    wait(15s)
    tab.click("Send for review")
    expect tab.address() == "/bottles/1/correct" and tab.has_text(css("form"), "changed")
    tab.click("Send for review")
    expect tab.address() == "/corrections/2" and rows(tab, "Proposal") == ["Mass 100.2 mg 102 mg"]
  })
}

test "the form shows amounts without the zeros at their end" {
  play(() => {
    tab = analyst_with_bottles().open_tab("/bottles/1/correct")
    expect ["Mass (mg)", "Purity (%)", "Final volume (mL)"].map(it => tab.value(it))
      == ["100.2", "99.5", "100"]
    tab.visit("/bottles/3/correct")
    expect tab.value("Aliquot (mL)") == "10"
    tab.type("Aliquot (mL)", "10.50")
    expect tab.value("Aliquot (mL)") == "10.50"
  })
}

test "someone else's correction comes into an open form without those zeros too" {
  play(() => {
    ann = analyst_with_bottles()
    tab = ann.open_tab("/bottles/1/correct")
    is_begun = each(false, true)
    if is_begun { tab.type("Mass (mg)", "102.0") }
    correct(ann, reviewer("bo"), 1, stock(purity: 95))
    wait(15s)
    expect ["Mass (mg)", "Purity (%)", "Final volume (mL)"].map(it => tab.value(it))
      == [if is_begun { "102.0" } else { "100.2" }, "95", "100"]
  })
}
