// Discarding a bottle, and restoring it.
import tasks
import test_tabs { css, wait }
import server/scenarios { TestClient, move_clock }
import ./bottles
import ./fixtures { stock }
import ./main { play }
import ./scenes { analyst_with_bottles, correct, dispose, reviewer }

with scenarios, test_tabs

test "a bottle is discarded and restored with a reason, and its history says who and when" {
  play(() => {
    tab = analyst_with_bottles().open_tab("/bottles/3")
    tab.click("Discard")
    tab.type("Reason", " ")
    tab.click("Discard B-003")
    expect tab.is_visible("Give a reason, in up to 1,000 characters.")
    tab.type("Reason", "Cloudy")
    tab.click("Discard B-003")
    expect not tab.is_visible("Dilute") and tab.is_visible("Propose a correction")

    wait(1h)
    other = reviewer("bo").open_tab("/bottles/3")
    other.click("Restore")
    other.type("Reason", "It was B-005 that was cloudy.")
    other.click("Restore B-003")
    expect other.is_visible("Dilute")
    expect other.texts(css(".history li")) == [
      "Mar 1, 2027 10:00 AM Restored It was B-005 that was cloudy. By bo",
      "Mar 1, 2027 9:00 AM Discarded Cloudy By ann",
      "Mar 1, 2027 9:00 AM Recorded as 99.699 mg/L By ann",
    ]
  })
}

test "only a discarded bottle is restored, and only one that exists is discarded" {
  play(() => {
    ann = analyst_with_bottles()
    expect dispose(ann, 1, :restored) fails e and e.message == "B-001 isn't discarded."
    expect dispose(ann, 7, :discarded) fails e and e.kind is :not_found
  })
}

test "a dialog that was left open doesn't undo someone else's discard" {
  play(() => {
    ann = analyst_with_bottles()
    tab = ann.open_tab("/bottles/3")
    tab.click("Discard")
    tab.type("Reason", "Cloudy")
    dispose(reviewer("bo"), 3, :discarded)
    wait(15s)
    tab.click("Discard B-003")
    expect tab.is_visible("B-003 has already been discarded.")
  })
}

test "a history keeps its order while the clock is behind" {
  play(() => {
    (ann, bo) = (analyst_with_bottles(), reviewer("bo"))
    move_clock(-2h)
    dispose(ann, 1, :discarded)
    correct(ann, bo, 1, stock(purity: 95))
    dispose(ann, 1, :restored)
    expect ann.send(Server.bottles.page(1)).history.map(it => it.deed)
      is [:recorded(_), :disposed(:discarded, _), :corrected(_, _), :disposed(:restored, _)]
  })
}

test "of two people who discard a bottle at once, just one succeeds" {
  play(() => {
    people = [analyst_with_bottles(), reviewer("bo")]
    discarding = Server.bottles.dispose(1, :discarded, "Used up")
    simulate(only: [], () => {
      statuses = tasks.map_index(2, i => people[i].post_call(discarding).status())
      expect statuses.sorted() == [200, 400]
      expect people[0].send(Server.bottles.page(1)).history.size == 2
    })
  })
}

test "a bottle is discarded once, whatever the network does" {
  play(() => {
    tab = analyst_with_bottles().open_tab("/bottles/3")
    tab.click("Discard")
    tab.type("Reason", "Cloudy")
    tab.set_network(each(:lost_request(1), :lost_reply(1), :repeat(5s)))
    tab.click("Discard B-003")
    wait(45s)
    expect tab.texts(css(".history .changes")) == ["Discarded", "Recorded as 99.699 mg/L"]
      and not tab.has_text(css("body"), "already")
  })
}
