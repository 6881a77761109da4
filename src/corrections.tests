// These call the server directly, as anyone could.
import tasks
import server/scenarios { TestClient, kill, start }
import ./bottles
import ./fixtures { dilution, march, six_recipes, stock }
import ./main { play }
import ./people { invited }
import ./scenes {
  analyst_with_bottles, approve, as_recorded, concentrations, correct, deciding, proposal, reviewer,
  with_new_purity,
}

with scenarios

test "a reviewer's approval updates the stock and all of its descendants" {
  play(() => {
    (ann, bo) = (analyst_with_bottles(), reviewer("bo"))
    number = proposal(ann, 1, stock(purity: 95))
    expect concentrations(ann) == as_recorded
    approve(bo, number)
    expect concentrations(ann) == with_new_purity
  })
}

test "a review offers each person just the verdicts that the server takes from them" {
  play(() => {
    (ann, bo, cy) = (analyst_with_bottles(), reviewer("bo"), reviewer("cy"))
    allowed: List<(TestClient, List<Verdict>)> = [
      (ann, []),
      (copy bo, [:withdrawn]),
      (cy, [:approved, :rejected]),
    ]
    for (person, verdicts) in allowed {
      for verdict in Verdict.all.reversed() {
        number = proposal(bo, 1, stock(purity: 95))
        expect person.send(Server.corrections.review(number)).verdicts == verdicts
        is_refused = person.send(deciding(person, number, verdict)) fails e and e.kind is :forbidden
        expect is_refused != verdicts.has(verdict)
      }
    }
  })
}

test "an admin can't approve their own correction either" {
  play(() => {
    (ann, di) = (analyst_with_bottles(), invited("di", :admin))
    number = proposal(di, 1, stock(purity: 95))
    expect approve(di, number) fails e
      and e.message == "You proposed this, so someone else has to review it."
    expect concentrations(ann) == as_recorded
  })
}

test "a proposal from a form that's behind is refused" {
  play(() => {
    ann = analyst_with_bottles()
    correct(ann, reviewer("bo"), 1, stock(purity: 95))
    expect ann.send(Server.corrections.propose(1, Seen.of(1), stock(mass: 102), "Misread")) fails e
      and e.code == "changed_elsewhere"
  })
}

test "a preview calls a recipe unchanged just if a proposal would be refused as that" {
  play(() => {
    ann = analyst_with_bottles()
    for same in [stock(), Recipe { ..stock(), solvent: " Methanol" }] {
      expect ann.send(Server.corrections.preview(1, same)) is :unchanged
      expect proposal(ann, 1, same) fails e and e.message == "Nothing has been changed yet."
    }

    doubled = Recipe { ..stock(), name: "Caffeine  stock" }
    expect ann.send(Server.corrections.preview(1, doubled)) is :possible(_)
    expect proposal(ann, 1, doubled) == 1
    expect ann.send(Server.corrections.preview(7, stock())) fails e and e.kind is :not_found
  })
}

test "a dash that's typed in an empty field shows as a change" {
  play(() => {
    (ann, dashed) = (analyst_with_bottles(), Recipe { ..stock(), notebook: "—" })
    expect ann.send(Server.corrections.preview(1, dashed)) is :possible(forecast)
      and forecast.effects.map(it => it.number) == [1]
    expect ann.send(Server.corrections.review(proposal(ann, 1, dashed))).differences
      == [Difference { label: "Notebook", was: "—", now: "“—”" }]
  })
}

test "an approval is refused if it would reach a bottle that the reviewer hasn't seen" {
  play(() => {
    (ann, bo) = (analyst_with_bottles(), reviewer("bo"))
    number = proposal(ann, 1, stock(purity: 95))
    behind = deciding(bo, number, :approved)
    _ = ann.send(Server.bottles.record(dilution(5, 1, 10)))
    expect bo.send(behind) fails e and e.message.starts_with("The bottles that this reaches")
    approve(bo, number)
    expect concentrations(ann) == "{with_new_purity}, 0.47595 mg/L"
  })
}

// The claims share `digest` with the code, so they wouldn't notice if it left these out.
test "an approval is refused if a bottle's figures, substance or expiry aren't as shown" {
  play(() => {
    (ann, bo) = (analyst_with_bottles(), reviewer("bo"))
    as_strong_as_the_quinine = stock(purity: 100, mass: 50)
    (bottle, recipe) = each(
      (5, dilution(3, 5, 50)),
      (2, Recipe { ..six_recipes()[1], volume: 25 }),
      (2, as_strong_as_the_quinine),
      (5, Recipe { ..six_recipes()[4], use_by: march(9) }),
      (2, Recipe { ..six_recipes()[1], use_by: march(9) }),
    )

    behind = deciding(bo, proposal(ann, 3, dilution(2, 10, 100)), :approved)
    correct(ann, bo, bottle, recipe)
    expect bo.send(behind) fails e and e.message.starts_with("The bottles that this reaches")
  })
}

test "of two reviewers who approve rival corrections at once, just one succeeds" {
  play(() => {
    (ann, reviewers) = (analyst_with_bottles(), [reviewer("bo"), reviewer("cy")])
    numbers = [proposal(ann, 1, stock(purity: 95)), proposal(ann, 1, stock(purity: 50))]
    approvals = [0, 1].map(i => deciding(reviewers[i], numbers[i], :approved))
    simulate(only: [], () => {
      statuses = tasks.map_index(2, i => reviewers[i].post_call(approvals[i]).status())
      expect statuses.count(status => status == 200) == 1
      working = ann.send(Server.bottles.page(5))
      expect working.version == 2
      expect working.label.concentration
        == if statuses[0] == 200 { "4.7595 mg/L" } else { "2.5050 mg/L" }
    })
  })
}

test "a dilution that's recorded during an approval is never left with the old value" {
  play(() => {
    (ann, bo) = (analyst_with_bottles(), reviewer("bo"))
    approval = deciding(bo, proposal(ann, 1, stock(purity: 95)), :approved)
    recording = Server.bottles.record(dilution(1, 1, 10))
    simulate(only: [], () => {
      replies = tasks.map_index(2, i => if i == 0 {
        bo.post_call(approval)
      } else {
        ann.post_call(recording)
      })

      expect concentrations(ann)
        == if replies[0].status() == 200 {
          "{with_new_purity}, 95.190 mg/L"
        } else {
          "{as_recorded}, 99.699 mg/L"
        }
    })
  })
}

test "an approval reaches every descendant or none, even if the server or its disk fails" {
  play(() => {
    (ann, bo) = (analyst_with_bottles(), reviewer("bo"))
    approval = deciding(bo, proposal(ann, 1, stock(purity: 95)), :approved)
    same_call = bo.with_header("idempotency-key", "approval")
    _ = simulate(() => same_call.post_call(approval))
    expect concentrations(ann) == as_recorded or concentrations(ann) == with_new_purity

    same_call.send(approval)
    kill()
    start([])
    expect concentrations(ann) == with_new_purity
    expect ann.send(Server.bottles.page(5)).history.size == 2
  })
}
