import test_tabs { wait }
import server/scenarios
import ./fixtures { stock }
import ./main { play }
import ./scenes { analyst_with_bottles, correct, reviewer }

data Exported { code: Text, figure: Text, unit: Text }

Exported is csv.Csv {
  code as "No."
  figure as "Concentration"
  unit as "Unit"
}

test "the download has the bottles that are listed, at the chosen date" with scenarios, test_tabs {
  play(() => {
    ann = analyst_with_bottles()
    wait(24h)
    correct(ann, reviewer("bo"), 1, stock(purity: 95))
    tab = ann.open_tab("/?day=2027-03-01&filter=kind:dilution&page_size=2")
    tab.click("Download")
    file = copy tab.downloads()[0]
    expect file.name == "register-2027-03-01.csv"
    expect csv.decode<Exported>(file.text(), ',').map(it => "{it.code} {it.figure} {it.unit}")
      == ["B-006 19.940 mg/L", "B-005 4.9850 mg/L", "B-004 5000.0 µg/L", "B-003 99.699 mg/L"]
  })
}
