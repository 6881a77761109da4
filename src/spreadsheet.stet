// The register as a CSV file, to go with a report or to an auditor.
import csv
import extra/data_table { Query }
import server/backend { User }
import ../share/codes
import ./listing { Line }
import ./past
import ./state { State }

const headings: List<Text> = [
  "No.", "Name", "Substance", "Solvent", "Made from", "Concentration", "Unit", "Recorded by",
  "Recorded at",
]

// This has every page of what the register's screen lists for the same arguments.
export query text(user: User, db: State, query: Query, cutoff: Moment?) -> Text {
  var sheet = csv.Writer.for_people(',', [:general, :words, :words, :words])
  sheet.write_row(headings)
  for line in past.read(db.book(user), cutoff, then => listing.lines(then, query)) {
    sheet.write_row(cells(line))
  }

  "\u{feff}{sheet.take_text()}"  // Without this mark, Excel garbles the µ.
}

fn cells(line: Line) -> List<Text> {
  (figure, unit) = line.concentration.cut_last(' ')
  [
    codes.bottle(line.number), line.name, line.substance, line.solvent, line.made_from, figure,
    unit else "", line.recorded_by, "{line.recorded_at}",
  ]
}
