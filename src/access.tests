import server/access_test { Customer }
import server/scenarios { anonymous }
import server/two_worlds
import ./account { signed_in }
import ./fixtures { dilution, march, stock }
import ./main { play }
import ./people { id_of, invited }
import ./register { Act }
import ./scenes { amending, deciding, dispose, proposal }
import ./bottles

// Everyone who is signed in shares one register, so this only tests who is refused. It finds each
// export by itself, including any that's added later.
test "each route refuses those who may not use it" with scenarios {
  set_time_limit(5m)

  // The sample needs an empty register, so sample.tests tries that route as each role.
  access_test.run(play, set_up_users, [:shared("/*"), :untested("/_calls/sample/load")])
}

// The test above lets a `:shared` route send anything. This one plays a scene twice, changing only
// a secret, and fails if any route then sends an outsider something different.
test "only admins can tell what someone's email address is" with scenarios {
  set_time_limit(5m)
  two_worlds.run(play, worlds => {
    (admin, bo) = (signed_in("admin"), invited("bo"))
    _ = worlds.secretly_either(
      owner: admin,
      outsiders: [bo, anonymous()],
      () => admin.post_call(Server.people.invite("Ann", "ann@example.com", :analyst)),
      () => admin.post_call(Server.people.invite("Ann", "amy@example.com", :analyst)),
    )
  })
}

test "a visitor can't tell what's in the register" with scenarios {
  set_time_limit(5m)
  two_worlds.run(play, worlds => {
    ann = invited("ann")
    _ = worlds.secretly(
      owner: ann,
      outsiders: [anonymous()],
      () => ann.post_call(Server.bottles.record(stock())),
    )
  })
}

// What's allowed is listed after `except`, so that a route that's added later is refused too.
const closed_to_visitors = """
  /_calls/* except /_calls/account/join /_calls/account/sign_in /_calls/account/is_set_up
  /_calls/reset/* /_calls/session /_calls/sign_out
  """

// This is called for each of two users, on one server. It gives every export something to work on.
fn set_up_users(name: Str) -> Customer {
  (analyst, signed_out, admin) = (invited(name), invited("old-{name}"), signed_in("admin"))
  expect signed_out.post("/_calls/sign_out", "").status() == 204
  reviewer = invited("reviewer-{name}", :reviewer)
  leaver = invited("left-{name}", :admin)
  admin.send(Server.people.set_disabled(id_of(admin, "left-{name}"), true))
  bottle = analyst.send(Server.bottles.record(stock()))
  reviewer.send(deciding(reviewer, proposal(analyst, bottle, stock(purity: 95)), :rejected))
  waiting = proposal(analyst, bottle, stock(purity: 96, use_by: march(31)))
  analyst.send(amending(waiting, seen: 0, stock(purity: 97, use_by: march(31))))
  diluted = analyst.send(Server.bottles.record(dilution(bottle, 1, 10, use_by: march(31))))
  rediluted = proposal(analyst, diluted, dilution(bottle, 2, 10))
  analyst.send(amending(rediluted, seen: 0, dilution(bottle, 3, 10)))
  for act in Act.all { dispose(analyst, diluted, act) }

  Customer {
    people: [copy reviewer, copy analyst],
    staff: [admin],
    staff_only: ["/_calls/people/*"],
    refused: [(signed_out, closed_to_visitors), (leaver, closed_to_visitors)],
  }
}
