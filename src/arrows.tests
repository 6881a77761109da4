// Wherever a screen has an arrow from an old value to a new one, the old one is on its left.
import test_tabs { BrowserTab, css }
import server/scenarios
import ../share/recipe { Name, Recipe, Weighing }
import ./fixtures { dilution, stock, weighing }
import ./main { play }
import ./people { invited }
import ./scenes {
  amending, correct, download, is_left_of, listed_codes, proposal, record_all, reviewer, sheet_rows,
}

with scenarios, test_tabs

test "an Arabic change has its old value on the left, and is searched as it was typed" {
  set_time_limit(120s)
  play(() => {
    (ann, caffeine, atrazine) = (invited("ann"), "كافيين", "أترازين")
    record_all(ann, [weighing(caffeine, 100, 100, 100), dilution(1, 1, 10), stock()])
    _ = proposal(ann, 3, stock(purity: 95))
    correct(ann, reviewer("bo"), 1, weighing(atrazine, 100, 100, 100))

    tab = ann.open_tab("/")
    for number in [1, 2] {
      tab.visit("/bottles/{number}")
      expect is_left_of(tab, css("del", text: caffeine), css("ins", text: atrazine))
    }

    expect tab.has_text(css(".provenance"), "B-001 Stock (Substance {caffeine} → {atrazine})")
    (was, now) = (css(".summary bdi", text: caffeine), css(".summary bdi", text: atrazine))
    expect is_left_of(tab, was, now)
    tab.visit("/corrections")
    tab.type("Search", "{caffeine} → {atrazine}")
    expect listed_codes(tab) == "C-002" and is_left_of(tab, was, now)

    tab.visit("/?search={atrazine}")
    expect listed_codes(tab) == "B-002 B-001"
    expect sheet_rows(download(tab), ["Substance"]) == [atrazine, atrazine]
  })
}

const scripts: List<Name> = ["كافيين", "אטרזין", "Caffeine", "2,4 د", "١٢٣"]

// These open or close a run of right-to-left text, or are too long for a line.
const awkward: List<Name> = [
  "\u{202b}קפאין",
  "\u{2067}קפאין",
  "\u{2069}\u{202b}كافيين",
  "(أ) 5",
  "أترازين ".repeat(9),
]

// Each of a list's five texts is followed by each of the others.
fn recipes() -> List<Recipe> {
  turns = List.filled_by(21, turn => turn * (turn / 5 + 1) % 5)
  turns.map(i => Recipe { ..weighing(scripts[i], 1, 100, 100), name: awkward[i] })
}

// Counting the arrows shows that none has been drawn in some other way, and so not measured.
fn expect_forward_arrows(tab: BrowserTab, count: Int) {
  olds = css(".history del, .summary bdi:first-child")
  expect is_left_of(tab, olds, css(".history ins, .summary bdi:last-child"))
  expect tab.count(olds) == count
  expect tab.texts(css("main"))[0].split_text("→").list().size - 1 == count
  expect not tab.overflows_horizontally(css("html"))
}

test "every arrow points from the old value to the new, in any script and on any screen" {
  set_time_limit(5m)
  play(() => {
    (ann, bo) = (invited("ann"), reviewer("bo"))
    (first, later) = (recipes()[0], recipes()[1..].map(it => it))
    record_all(ann, [first, dilution(1, 1, 10), stock()])
    amended = proposal(ann, 3, first)
    for seen, recipe in later {
      correct(ann, bo, 1, recipe)
      ann.send(amending(amended, seen, recipe))
    }

    tab = ann.open_tab("/")
    for width in [1280, 390] {
      tab.resize(width, 800)
      for (address, count) in [
        ("/bottles/1", 40), ("/bottles/2", 60), ("/corrections", 45), ("/corrections/1", 40),
      ] {
        tab.visit(address)
        expect_forward_arrows(tab, count)
      }
    }
  })
}
