// Plays random histories through the server, where each change has to pass the rules, and then asks
// it for what it had said at each time.
import extra/data_table { Query }
import server/scenarios { TestClient, checkpoint, kill, move_clock, start, wait }
import ./amendments
import ./bottles { BottlePage }
import ./docket
import ./fixtures { march }
import ./listing { Line }
import ./main { play }
import ./moves { Move, tweaked, recipe_for }
import ./scenes {
  amending, analyst_with_bottles, approve, deciding, dispose, proposal, recipe_of, reviewer,
}
import ./spreadsheet

with scenarios

type Moves = List<Move> where it.size <= 10

// The moves' dates have all come by the time that this returns.
fn laboratory() -> (TestClient, TestClient) {
  wait(72h)
  (analyst_with_bottles(), reviewer("bo"))
}

fn play_move(ann: TestClient, bo: TestClient, move: Move) {
  count = ann.send(Server.listing.page(Query {}, march(4))).total
  match move {
    :record(making) => {
      made = recipe_for(count + 1, making)
      is_possible = ann.send(Server.bottles.preview(made)) is :possible(_)
      expect (ann.send(Server.bottles.record(made)) fails _) != is_possible
    }
    :propose(pick, tweak) | :correct(pick, tweak) => {
      bottle = pick % count + 1
      entered = recipe_of(ann, bottle)
      made = tweaked(bottle, entered, tweak)
      if made == entered { return }
      number = proposal(ann, bottle, made)
      if move is :correct(_, _) { approve(bo, number) }
    }
    :amend(pick, tweak) => {
      items = ann.send(Server.docket.list())
      if items.is_empty() { return }
      item = items[items.size - 1 - pick % items.size]
      standing = ann.send(Server.amendments.standing(item.number))
      made = tweaked(standing.bottle, standing.recipe, tweak)
      is_allowed = item.status is :waiting
        and made != standing.recipe
        and made != recipe_of(ann, standing.bottle)
      expect (ann.send(amending(item.number, standing.count, made)) fails _) != is_allowed
    }
    :dispose(pick, act) => {
      bottle = pick % count + 1
      is_allowed = ann.send(Server.bottles.page(bottle)).is_discarded == (act is :restored)
      expect (dispose(bo, bottle, act) fails _) != is_allowed
    }
    :decide(pick, verdict) => {
      open = ann.send(Server.docket.list()).filter(it => it.decided_by is none)
      if open.is_empty() { return }
      item = open[pick % open.size]
      person = if verdict is :withdrawn { ann } else { bo }
      is_refused = person.send(deciding(person, item.number, verdict)) fails _
      expect is_refused == (verdict is :approved and item.status is :out_of_date)
    }
  }
}

fn server_time() -> Moment { Moment.epoch() + Duration.from_ms(checkpoint().at) }

data Reading { lines: List<Line>, pages: List<BottlePage?>, sheet: Text }

// This leaves out the notes on what has been corrected since, which are meant to change.
fn reading(reader: TestClient, cutoff: Moment?) -> Reading {
  lines = reader.send(Server.listing.page(Query {}, march(4), cutoff)).rows
  Reading {
    lines: lines.map(line => Line { ..line, changed_to: none }),
    pages: lines.map(line => reader.send(Server.bottles.dated(line.number, cutoff)).page),
    sheet: reader.send(Server.spreadsheet.text(Query {}, march(4), cutoff)),
  }
}

test "the list, each bottle and the spreadsheet still say what they said then" (played: Moves) {
  play(() => {
    (ann, bo) = laboratory()
    var readings = List<(Moment, Reading)>()
    for move in played {
      wait(1s)
      readings.push((server_time(), reading(ann, none)))
      wait(1s)
      play_move(ann, bo, move)
    }

    kill()
    start([])
    for (cutoff, said) in readings { expect reading(bo, cutoff) == said }
  })
}

test "if the clock keeps being set back, any date gives what was really said" (played: Moves) {
  play(() => {
    (ann, bo) = laboratory()
    var said: List<Reading> = [reading(ann, Moment.epoch()), reading(ann, none)]
    var cutoffs = List<Moment>()
    for i, move in played {
      move_clock(if i % 2 == 0 { -3h } else { 4h })
      play_move(ann, bo, move)
      said.push(reading(ann, none))
      cutoffs.push(server_time() + 1m)
    }

    // A later date never gives an earlier state, so each is looked for from the last one on.
    for cutoff in cutoffs.sorted() {
      position = said.find(reading(bo, cutoff))
      expect position is not none
      if position is some(passed) { said.remove_range(0, passed) }
    }
  })
}
