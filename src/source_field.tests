// "Diluted from" changes only to a bottle that the user asked for, on each form that has it.
import test_tabs { BrowserTab, css, wait }
import server/scenarios
import ../share/codes
import ./bottles
import ./fixtures { dilution }
import ./main { play }
import ./scenes { analyst_with_bottles, dispose, proposal, two_round_stocks, type_dilution }

with scenarios, test_tabs

// Each form opens with B-003 as its source. B-002 is discarded, and the last two are for B-005.
table Form | address: Str            | usable: List<Int> {
  record   | "/bottles/new?source=3" | [1, 3, 4, 5, 6, 7]
  correct  | "/bottles/5/correct"    | [1, 2, 3, 4]
  amend    | "/corrections/1/amend"  | [1, 2, 3, 4]
}

// B-007's name has the code of every bottle, and of one that there isn't.
fn open(form: Form) -> BrowserTab {
  ann = analyst_with_bottles()
  every_code = "B-001 B-002 B-003 B-004 B-005 B-006 B-008"
  _ = ann.send(Server.bottles.record(dilution(1, 1, 10, name: every_code)))
  dispose(ann, 2, :discarded)
  _ = proposal(ann, 5, dilution(3, 5, 50))
  ann.open_tab(form.address)
}

// Returns the code of the bottle that the field has chosen.
fn source(tab: BrowserTab) -> Text? {
  (code, rest) = tab.value("Diluted from").cut_text(" · ")
  if rest is none { none } else { Text(code) }
}

// This makes just one search, where typing makes one for each key.
fn paste_over(tab: BrowserTab, text: Str) {
  tab.press_in("Diluted from", "ctrl+a")
  tab.paste("Diluted from", text)
}

test "with nothing typed, Enter changes no source" {
  set_time_limit(120s)
  play(() => {
    tab = open(each(Form.all))
    for _ in 0..2 {
      tab.click("Diluted from")
      tab.press("enter")
      expect source(tab) == "B-003"
    }

    for blank in ["", " "] {
      tab.type("Diluted from", blank)
      tab.press("enter")
      expect source(tab) is none
    }
  })
}

test "with nothing typed, Enter sends the form, unless the arrow keys have moved to a bottle" {
  set_time_limit(120s)
  play(() => {
    tab = open(:record)
    tab.visit("/bottles/3")
    tab.click("Dilute")
    type_dilution(tab, "1", "10")
    tab.click("Diluted from")
    tab.press("enter")
    expect tab.address() == "/bottles/8"
    expect tab.texts(css(".bottle-label p"))
      == ["Caffeine in Water", "9.9699 mg/L", "99.699 mg/L × 1 mL ÷ 10 mL"]

    tab.visit(Form.record.address)
    tab.click("Diluted from")
    for key in ["down", "down", "down", "enter"] { tab.press(key) }
    expect tab.value("Diluted from") == "B-006 · Spike · 19.940 mg/L"
  })
}

// Returns what the field then holds, and what's said under it.
fn enter_source(tab: BrowserTab, typed: Str) -> (Text, List<Text>) {
  tab.type("Diluted from", typed)
  tab.press("enter")
  (tab.value("Diluted from"), tab.texts(css(".unusable")))
}

test "a whole code picks that bottle, or none and says why" {
  set_time_limit(120s)
  play(() => {
    tab = open(:record)
    expect enter_source(tab, "B-002") == ("B-002", ["B-002 is discarded, so it can't be diluted."])
    expect enter_source(tab, "B-099") == ("B-099", ["No bottle matches that code."])
    expect enter_source(tab, "b-001") == ("B-001 · Caffeine stock · 996.99 mg/L", [])
    tab.visit(Form.correct.address)
    expect enter_source(tab, "B-002") == ("B-002 · Quinine stock · 500.00 mg/L", [])
    expect enter_source(tab, "B-006")
      == ("B-006", ["B-006 can't be used, since the source has to be recorded before B-005."])
  })
}

test "after any whole code, Enter picks that bottle or says why not, however late the answer" {
  set_time_limit(5m)
  (form, is_slow) = (each(Form.all), each(false, true))
  play(() => {
    tab = open(form)
    for number in 1..=8 {
      code = codes.bottle(number)
      if is_slow { tab.set_network(:late_reply(1s), only: "sources/offered") }
      paste_over(tab, if number % 2 == 0 { code } else { " {code.lower_ascii()} " })
      tab.press("enter")
      expect source(tab) is none or source(tab) == code
      wait(2s)
      is_usable = form.usable.has(number)
      expect source(tab) == if is_usable { some(code) } else { none }
      expect tab.is_visible(css(".unusable")) != is_usable
    }
  })
}

test "an Enter that's waiting for its answer is taken back by more typing" {
  play(() => {
    tab = open(:record)
    tab.set_network(:late_reply(1s), only: "sources/offered")
    paste_over(tab, "B-001")
    tab.press("enter")
    paste_over(tab, "B-004")
    wait(2s)
    expect source(tab) is none
  })
}

test "words still pick their first match, and the arrow keys go beyond a code's own bottle" {
  set_time_limit(120s)
  play(() => {
    tab = open(:record)
    for (typed, moves, picked) in [
      ("quinine", 0, "B-004"), ("B-001", 2, "B-006"), ("B-002", 2, "B-004"),
    ] {
      tab.type("Diluted from", typed)
      for _ in 0..moves { tab.press("down") }
      tab.press("enter")
      expect source(tab) == picked
    }
  })
}

test "a source that's discarded while the form is open stays chosen, and serves once restored" {
  set_time_limit(120s)
  play(() => {
    (ann, bo) = two_round_stocks()
    tab = ann.open_tab("/bottles/3")
    tab.click("Dilute")
    type_dilution(tab, "1", "10")
    dispose(bo, 3, :discarded)
    wait(15s)
    expect tab.texts(css(".fitness, .unusable")) == ["Discarded, no expiry"]
    tab.click("Record")
    expect tab.texts(css("aside .alert, .form-error"))
      == List.filled(2, "B-003 has been discarded, so it can't be diluted.")

    dispose(bo, 3, :restored)
    tab.click("Record")
    expect tab.address() == "/bottles/5"
      and tab.texts(css(".bottle-label .figure")) == ["50.000 mg/L"]
  })
}
