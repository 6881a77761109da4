import server/scenarios { anonymous }
import ./account { joined }
import ./fixtures { dilution, stock }
import ./main { play }

with scenarios

test "bottles are numbered in the order that they're recorded" {
  play(() => {
    expect joined("ann").send(Server.bottles.record(stock())) == 1
    expect joined("bo").send(Server.bottles.record(stock())) == 2
    expect anonymous().send(Server.bottles.record(stock())) fails e and e.kind is :signed_out
  })
}

test "a weighing that no flask could hold is refused" {
  play(() => {
    expect joined("ann").send(Server.bottles.record(stock(mass: 200_001))) fails e
      and e.message == "That's over 2,000 mg in each mL. Check the mass and the volume."
  })
}

test "a dilution needs a source that exists, and an aliquot that's less than its volume" {
  play(() => {
    ann = joined("ann")
    _ = ann.send(Server.bottles.record(stock()))
    expect ann.send(Server.bottles.record(dilution(2, 10, 100))) fails e
      and e.message == "There's no bottle B-002 to dilute."
    expect ann.send(Server.bottles.record(dilution(1, each(100, 250), 100))) fails e
      and e.message == "The aliquot has to be less than the final volume."
    expect ann.send(Server.bottles.record(dilution(1, 10, 100))) == 2
  })
}
