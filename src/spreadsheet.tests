import test_tabs { wait }
import server/scenarios { TestClient }
import ../share/recipe { Recipe }
import ./account { signed_in }
import ./bottles
import ./fixtures { dilution, march_first, noon, stock }
import ./main { play }
import ./moves { Pick }
import ./people { invited }
import ./sample
import ./scenes {
  analyst_with_bottles, correct, dispose, download, recipe_of, record_all, reviewer, sheet_rows,
}

test "the download has the bottles that are listed, at the chosen date" with scenarios, test_tabs {
  play(() => {
    ann = analyst_with_bottles()
    wait(24h)
    correct(ann, reviewer("bo"), 1, stock(purity: 95))
    tab = ann.open_tab("/?day=2027-03-01&filter=kind:dilution&page_size=2")
    expect sheet_rows(download(tab), ["No.", "Concentration", "Unit"])
      == ["B-006|19.940|mg/L", "B-005|4.9850|mg/L", "B-004|5000.0|µg/L", "B-003|99.699|mg/L"]
    expect tab.downloads().map(it => it.name) == ["register-2027-03-01.csv"]
  })
}

test "the spreadsheet's last column says which bottles are made up" with scenarios, test_tabs {
  play(() => {
    signed_in("admin").send(Server.sample.load())
    (ann, bo) = (invited("ann"), reviewer("bo"))
    record_all(ann, [dilution(2, 1, 10)])
    correct(ann, bo, 1, Recipe { ..recipe_of(ann, 1), name: "Renamed" })

    sheet = download(ann.open_tab("/?sort=code"))
    expect sheet_rows(sheet, ["Sample"]) == List<Text>.filled(17, "Yes") + ["No"]
    expect sheet.lines()[0].ends_with(
      "No.,Name,Substance,Solvent,Made from,Concentration,Unit,Recorded by,Recorded at,"
        + "Prepared on,Expiry,State,Check dates,Sample"
    )

    expect sheet_rows(download(ann.open_tab("/?day=2027-01-20")), ["Sample"])
      == List<Text>.filled(10, "Yes")
  })
}

test "without the sample, no bottle is marked as made up" with scenarios, test_tabs {
  play(() => {
    ann = analyst_with_bottles()
    correct(ann, reviewer("bo"), 1, stock(purity: 95))
    expect sheet_rows(download(ann.open_tab("/")), ["Sample"]) == List<Text>.filled(6, "No")
  })
}

type Work = copied | diluted | renamed | discarded
type Works = List<(Work, Pick)> where it.size <= 8

// Does this to one of the bottles, unless that would be refused.
fn work_on(ann: TestClient, bo: TestClient, work: Work, pick: Pick) {
  number = pick % ann.send(Server.listing.page(Query {}, march_first)).total + 1
  recipe = recipe_of(ann, number)
  _ = match work {
    :copied => { _ = ann.send(Server.bottles.record(recipe)) }
    :diluted => { _ = ann.send(Server.bottles.record(dilution(number, 1, 10))) }
    :renamed => correct(ann, bo, number, Recipe { ..recipe, name: "Sample" })
    :discarded => dispose(ann, number, :discarded)
  } catch refusal {
    expect refusal.kind is :invalid
  }
}

test "just the bottles that the sample loaded are marked, whatever is done" (
  has_sample: Bool,
  works: Works,
) with scenarios {
  play(() => {
    if has_sample { signed_in("admin").send(Server.sample.load()) }
    (ann, bo) = (invited("sample"), reviewer("bo"))
    first_real = ann.send(Server.bottles.record(stock()))
    made_up = List.filled_by(first_real - 1, i => codes.bottle(i + 1))
    for (work, pick) in works { work_on(ann, bo, work, pick) }

    for cutoff in [none, some(noon - 720h), some(noon)] {
      for query in [Query {}, Query { filter: "kind:dilution", sort: "name" }] {
        sheet = ann.send(Server.spreadsheet.text(query, march_first, cutoff))
        expect sheet_rows(sheet, ["Sample"]) == sheet_rows(sheet, ["No."])
          .map(code => Text(if made_up.has(code) { "Yes" } else { "No" }))
      }
    }
  })
}
