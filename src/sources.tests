import server/scenarios
import ./bottles
import ./corrections
import ./fixtures { dilution }
import ./main { play }
import ./scenes { analyst_with_bottles, correct, dispose, reviewer }

with scenarios

test "a bottle is offered as a source by its code, however many dilutions it has" {
  play(() => {
    ann = analyst_with_bottles()
    for _ in 0..max_offered { _ = ann.send(Server.bottles.record(dilution(1, 1, 10))) }
    expect ann.send(Server.sources.offered("b-001", none))[0].number == 1
    expect ann.send(Server.sources.offered("", 3)).map(it => it.number) == [2, 1]
  })
}

test "a discarded bottle is a source only in a correction" {
  play(() => {
    ann = analyst_with_bottles()
    dispose(ann, 2, :discarded)
    expect ann.send(Server.sources.offered("quinine", none)).map(it => it.number) == [4]
    expect ann.send(Server.sources.offered("quinine", 5)).map(it => it.number) == [4, 2]
    correct(ann, reviewer("bo"), 5, dilution(2, 1, 10))
    expect ann.send(Server.bottles.page(5)).label.concentration == "50.000 mg/L"
  })
}

test "a bottle is offered just if a recipe that names it would be taken" {
  play(() => {
    ann = analyst_with_bottles()
    dispose(ann, 2, :discarded)
    for bottle in [none, some(1), some(5)] {
      listed = ann.send(Server.sources.offered("", bottle)).map(it => it.number)
      for source in 0..=7 {
        recipe = dilution(source, 1, 10)
        is_taken = if bottle is some(number) {
          ann.send(Server.corrections.preview(number, recipe)) is :possible(_)
        } else {
          ann.send(Server.bottles.preview(recipe)) is :possible(_)
        }

        expect listed.has(source) == is_taken
        expect (ann.send(Server.sources.look_up(source, bottle)).why_not is none) == is_taken
      }
    }
  })
}

test "just a bottle's whole code is taken for one" (number: u32) {
  code = codes.bottle(number)
  expect codes.bottle_number(each(code, code.lower_ascii(), " {code}\u{a0}")) == Int(number)
  expect codes.bottle_number(each("", "B-", "B-08", "B-0008", "C-008", "B-008 spike", "B--08"))
    is none
}
