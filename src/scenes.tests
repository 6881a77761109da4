// What the scenes share.
import calls { ExportCall, Seen }
import csv
import test_tabs { BrowserTab, css, wait }
import extra/data_table { Query }
import server/scenarios { TestClient }
import ../share/recipe { Recipe }
import ./amendments
import ./bottles
import ./corrections
import ./fixtures { dilution, march_first, six_recipes, weighing }
import ./listing
import ./people { invited }
import ./register { Act, Verdict }

// The six bottles' concentrations, before and after the first one's purity is corrected to 95 %.
pub const as_recorded =
  "996.99 mg/L, 500.00 mg/L, 99.699 mg/L, 5000.0 µg/L, 4.9850 mg/L, 19.940 mg/L"

pub const with_new_purity =
  "951.90 mg/L, 500.00 mg/L, 95.190 mg/L, 5000.0 µg/L, 4.7595 mg/L, 19.038 mg/L"

// ## Working through the server

// Returns an analyst, Ann, who has recorded the fixtures' six bottles.
pub fn analyst_with_bottles() -> TestClient {
  ann = invited("ann")
  record_all(ann, six_recipes())
  ann
}

// Returns the analyst Ann and the reviewer Bo, on 2 March. The day before, she recorded these:
//
//     1 Caffeine, 1000 mg/L          3 Atrazine, 500 mg/L
//       2 its dilution, 100 mg/L       4 its dilution, 50 mg/L
pub fn two_round_stocks() -> (TestClient, TestClient) {
  (ann, bo) = (invited("ann"), reviewer("bo"))
  record_all(ann, [weighing("Caffeine", 1000, 100, 1000), dilution(1, 1, 10)])
  record_all(ann, [weighing("Atrazine", 50, 100, 100), dilution(3, 1, 10)])
  wait(24h)
  (ann, bo)
}

pub fn reviewer(name: Str) -> TestClient { invited(name, :reviewer) }

pub fn record_all(analyst: TestClient, recipes: [Recipe]) {
  for recipe in recipes { _ = analyst.send(Server.bottles.record(recipe)) }
}

pub fn dispose(person: TestClient, bottle: Int, act: Act) {
  person.send(Server.bottles.dispose(bottle, act, "Used up"))
}

// Proposes a correction, and returns its number.
pub fn proposal(analyst: TestClient, bottle: Int, recipe: Recipe) -> Int {
  version = analyst.send(Server.bottles.page(bottle)).version
  analyst.send(Server.corrections.propose(bottle, Seen.of(version), recipe, "Misread"))
}

// Returns the call that a form would send, if it was opened after `seen` amendments.
pub fn amending(number: Int, seen: Int, recipe: Recipe) -> ExportCall<()> {
  Server.amendments.amend(number, Seen.of(seen), recipe, "Misread again")
}

// Reads a correction as it is now, and returns the call that would decide on it.
pub fn deciding(person: TestClient, number: Int, verdict: Verdict) -> ExportCall<()> {
  seen = Seen.of(person.send(Server.corrections.review(number)).fingerprint)
  Server.corrections.decide(number, seen, verdict, "Checked")
}

pub fn approve(approver: TestClient, number: Int) {
  approver.send(deciding(approver, number, :approved))
}

pub fn correct(analyst: TestClient, approver: TestClient, bottle: Int, recipe: Recipe) {
  approve(approver, proposal(analyst, bottle, recipe))
}

pub fn recipe_of(reader: TestClient, bottle: Int) -> Recipe {
  reader.send(Server.bottles.page(bottle)).recipe
}

// Returns every bottle's, in the order of their numbers.
pub fn concentrations(reader: TestClient) -> Text {
  lines = reader.send(Server.listing.page(Query { sort: "code" }, march_first)).rows
  lines.map(line => line.concentration).join(", ")
}

// ## Filling in the form for a new bottle

pub fn type_weighing(tab: BrowserTab) {
  tab.type("Name", "Salt stock")
  tab.type("Substance", "Sodium chloride")
  tab.type("Mass (mg)", "250.4")
  tab.type("Purity (%)", "98")
  tab.type("Final volume (mL)", "200")
  tab.type("Solvent", "Water")
}

// This leaves the source as it is.
pub fn type_dilution(tab: BrowserTab, aliquot: Str, volume: Str) {
  tab.type("Name", "Check")
  tab.type("Aliquot (mL)", aliquot)
  tab.type("Final volume (mL)", volume)
  tab.type("Solvent", "Water")
}

// ## Reading a screen or a spreadsheet

// Whether each match of `earlier` is drawn to the left of that of `later`, and level with it.
pub fn is_left_of(tab: BrowserTab, earlier: Str, later: Str) -> Bool {
  (lefts, rights) = (tab.bounding_boxes(earlier), tab.bounding_boxes(later))
  lefts.size == rights.size and every i, left in lefts {
    left.x + left.width < rights[i].x
      and left.y < rights[i].y + rights[i].height
      and rights[i].y < left.y + left.height
  }
}

// Returns the text of each row of the table that has this label.
pub fn rows(tab: BrowserTab, label: Str) -> List<Text> {
  tab.texts(css("table[aria-label='{label}'] tbody tr"))
}

// Returns the codes in a list of bottles or of corrections.
pub fn listed_codes(tab: BrowserTab) -> Text {
  wait(1s)  // A search waits for a pause in the typing.
  tab.texts(css("tbody .code")).join(" ")
}

// Returns the spreadsheet of what the register's screen lists.
pub fn download(tab: BrowserTab) -> Text {
  tab.click("Download")
  tab.downloads().last()?.text() else panic("nothing was downloaded")
}

// Returns each row's cells under these headings, joined by "|".
pub fn sheet_rows(sheet: Str, headings: [Str]) -> List<Text> {
  var reader = csv.named_reader(sheet, ','), found = List<Text>()
  while reader.next() {
    found.push(headings.map(it => Text(reader.get(it) else panic("no such heading"))).join("|"))
  }

  found
}
