// The register as a CSV file, to go with a report or to an auditor.
import csv
import time
import extra/data_table { Query }
import server/backend { User }
import ../share/codes
import ../share/recipe { Day }
import ../share/shelf_life { state_on }
import ./listing { Line }
import ./past
import ./state { State }

const headings: List<Text> = [
  "No.", "Name", "Substance", "Solvent", "Made from", "Concentration", "Unit", "Recorded by",
  "Recorded at", "Prepared on", "Expiry", "State", "Check dates", "Sample",
]

// This has every page of what the register's screen lists for the same arguments.
export query text(user: User, db: State, query: Query, day: time.Date, cutoff: Moment?) -> Text {
  var sheet = csv.Writer.for_people(',', [:general, :words, :words, :words])
  sheet.write_row(headings)
  for line in past.read(db.book(user), cutoff, then => listing.lines(then, query, day)) {
    sheet.write_row(cells(line, day))
  }

  "\u{feff}{sheet.take_text()}"  // Without this mark, Excel garbles the µ.
}

fn cells(line: Line, day: time.Date) -> List<Text> {
  (figure, unit) = line.concentration.cut_last(' ')
  [
    codes.bottle(line.number),
    line.name,
    line.substance,
    line.solvent,
    line.made_from,
    figure,
    unit else "",
    line.recorded_by,
    "{line.recorded_at}",
    date_cell(line.prepared_on),
    date_cell(line.expiry),
    state_on(day, line.expiry, line.is_discarded).label,
    yes_or_no(line.has_clash),
    yes_or_no(line.is_sample),
  ]
}

fn yes_or_no(is_so: Bool) -> Text {
  if is_so { "Yes" } else { "No" }
}

fn date_cell(date: Day?) -> Text { "{date else return ""}" }
