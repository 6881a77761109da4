// These call the server directly, as anyone could.
import tasks
import server/scenarios { TestClient, kill, start, wait }
import ../share/recipe { Percent }
import ./bottles
import ./corrections
import ./docket
import ./fixtures { dilution, march, stock }
import ./main { play }
import ./people { invited }
import ./register { Verdict }
import ./scenes {
  amending, analyst_with_bottles, approve, as_recorded, concentrations, deciding, proposal,
  reviewer, with_new_purity,
}

with scenarios

// Returns the analyst Ann, who has proposed a purity of 59 % for the first bottle.
fn proposer() -> TestClient {
  ann = analyst_with_bottles()
  _ = proposal(ann, 1, stock(purity: 59))
  ann
}

fn summaries(reader: TestClient) -> List<Text> {
  reader.send(Server.docket.list())
    .map(item => item.differences.map(it => "{it.label} {it.was} → {it.now}").join("; "))
}

test "the proposer, a reviewer or an admin amends, and an approval gives what was last said" {
  play(() => {
    ann = proposer()
    amenders = [copy ann, reviewer("bo"), invited("di", :admin)]
    for i, purity in [93, 94, 95] {
      amenders[i].send(amending(1, seen: i, stock(purity: Percent(purity))))
    }

    expect invited("ed").send(amending(1, seen: 3, stock(purity: 96))) fails e
      and e.kind is :forbidden
    expect summaries(ann) == ["Purity 99.5 % → 95 %"] and concentrations(ann) == as_recorded
    cy = reviewer("cy")
    approve(cy, 1)
    expect concentrations(ann) == with_new_purity
  })
}

test "an amendment is refused for whatever a new proposal would be" {
  play(() => {
    ann = proposer()
    recipe = each(
      Recipe { ..stock(), prepared_on: none },
      Recipe { ..stock(), prepared_on: march(3) },
      Recipe { ..stock(), prepared_on: march(2), use_by: march(1) },
      stock(mass: 200_001),
      dilution(3, 1, 10),
      dilution(7, 1, 10),
    )

    refusal = { "C-{proposal(ann, 1, recipe)}" } catch e { e.message }
    expect ann.send(amending(1, seen: 0, recipe)) fails e and e.message == refusal
    expect summaries(ann) == ["Purity 99.5 % → 59 %"]
  })
}

test "a stray space is no amendment, and a proposal has to exist" {
  play(() => {
    ann = proposer()
    expect ann.send(amending(1, seen: 0, Recipe {
      ..stock(purity: 59),
      solvent: " Methanol",
    })) fails e and e.message == "This leaves the proposal as it was."

    expect ann.send(amending(2, seen: 0, stock(purity: 95))) fails e and e.kind is :not_found
  })
}

test "a proposal isn't amended once it's decided" {
  play(() => {
    (ann, bo, verdict) = (proposer(), reviewer("bo"), each(:approved, :rejected, Verdict.withdrawn))
    decider = if verdict is :withdrawn { ann } else { bo }
    decider.send(deciding(decider, 1, verdict))
    expect ann.send(amending(1, seen: 0, stock(purity: 95))) fails e
      and e.message.starts_with("This has already been {verdict.name} by")
  })
}

test "a form that's behind is refused, even if the proposal has been amended back" {
  play(() => {
    (ann, bo) = (proposer(), reviewer("bo"))
    bo.send(amending(1, seen: 0, stock(purity: 95)))
    bo.send(amending(1, seen: 1, stock(purity: 59)))
    for seen in [0, 1, 3] {
      expect ann.send(amending(1, seen, stock(purity: 97))) fails e
        and e.code == "changed_elsewhere"
    }
  })
}

test "a reviewer who has amended a proposal may reject it, but never approve it" {
  play(() => {
    (ann, bo) = (proposer(), reviewer("bo"))
    bo.send(amending(1, seen: 0, stock(purity: 95)))
    ann.send(amending(1, seen: 1, stock(purity: 96)))
    expect bo.send(Server.corrections.review(1)).verdicts == [:rejected]
    expect bo.send(Server.docket.count_to_review()) == 0
    expect approve(bo, 1) fails e
      and e.message == "You amended this, so someone else has to approve it."
    bo.send(deciding(bo, 1, :rejected))

    // That's only for the proposal that they amended.
    approve(bo, proposal(ann, 1, stock(purity: 95)))
    expect concentrations(ann) == with_new_purity
  })
}

test "nobody decides without having seen the last amendment, though it moves no figure" {
  play(() => {
    (ann, bo, verdict) = (proposer(), reviewer("bo"), each(:approved, :rejected, Verdict.withdrawn))
    decider = if verdict is :withdrawn { ann } else { bo }
    behind = deciding(decider, 1, verdict)
    reviewer("cy").send(amending(1, seen: 0, Recipe { ..stock(purity: 59), solvent: "Water" }))
    expect decider.send(behind) fails e and e.message.starts_with("This proposal has been amended")
    decider.send(deciding(decider, 1, verdict))
  })
}

test "the marks \"Under review\" follow an amendment, and a past date keeps its own" {
  play(() => {
    ann = proposer()
    wait(24h)
    ann.send(amending(1, seen: 0, Recipe { ..stock(), name: "Renamed" }))
    marks = [march(2).start_of_day(), march(3).start_of_day()].map(cutoff => {
      [1, 5].map(it => ann.send(Server.bottles.dated(it, cutoff)).page?.waiting.size else -1)
    })

    expect marks == [[1, 1], [1, 0]]
  })
}

test "of two amendments and an approval that are sent at once, just one succeeds" {
  play(() => {
    people = [proposer(), reviewer("bo"), reviewer("cy")]
    sent = [
      amending(1, seen: 0, stock(purity: 95)),
      amending(1, seen: 0, stock(purity: 96)),
      deciding(people[2], 1, :approved),
    ]
    simulate(only: [], () => {
      statuses = tasks.map_index(3, i => people[i].post_call(sent[i]).status())
      expect statuses.count(status => status == 200) == 1
      winner = statuses.find(200) else panic("one succeeded")
      expect summaries(people[0]) == ["Purity 99.5 % → {[95, 96, 59][winner]} %"]
      expect people[0].send(Server.bottles.page(1)).label.concentration
        == if winner == 2 { "591.18 mg/L" } else { "996.99 mg/L" }
    })
  })
}

test "an amendment is saved once, even if the server or its disk fails" {
  set_time_limit(120s)
  play(() => {
    ann = proposer()
    (same_call, sent) =
      (ann.with_header("idempotency-key", "amendment"), amending(1, seen: 0, stock(purity: 95)))
    _ = simulate(() => same_call.post_call(sent))
    same_call.send(sent)
    kill()
    start([])
    expect summaries(ann) == ["Purity 99.5 % → 95 %"]
    expect ann.send(Server.corrections.review(1)).fingerprint.amendments == 1
  })
}
