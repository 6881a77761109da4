// What the scenes share.
import test_tabs { BrowserTab, css }
import server/scenarios { TestClient }
import ./bottles
import ./fixtures { six_recipes }
import ./people { invited }

// Returns an analyst, Ann, who has recorded the fixtures' six bottles.
pub fn analyst_with_bottles() -> TestClient {
  (ann, _) = invited("ann")
  for recipe in six_recipes() { _ = ann.send(Server.bottles.record(recipe)) }
  ann
}

// Returns the text of each row of the table that has this label.
pub fn rows(tab: BrowserTab, label: Str) -> List<Text> {
  tab.texts(css("table[aria-label='{label}'] tbody tr"))
}
