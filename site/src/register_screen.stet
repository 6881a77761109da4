// The first screen lists every bottle. Its search, filter and order are kept in the address.
import icons { Icon }
import locale
import extra/data_table { FilterOption, Query, column }
import ../../share/codes
import ../../src/listing { Line }
import ./layout { Shell }
import ./sample_notice { SampleNotice }

const kinds: List<FilterOption> = [
  FilterOption { value: "weighing", label: "A weighing" },
  FilterOption { value: "dilution", label: "Another bottle" },
]

view RegisterScreen(
  edit search: Text = "",
  edit filter: Text = "",
  edit sort: Text = "",
  edit page: Int = 1,
  edit page_size: Int = 25,
) at "/" in Shell {
  live found = await Server.listing.page(Query {
    search: @search,
    filter: @filter,
    sort: @sort,
    page: @page,
    page_size: @page_size,
  })

  live query = Query {
    search: @search,
    filter: @filter,
    sort: @sort,
    page: @page,
    page_size: @page_size,
  }

  live columns = [
    column("code", "No.", cell_class: "card-top"),
    column("name", "Solution", cell_class: "wrap"),
    column("kind", "Made from", sortable: false, options: kinds),
    column("concentration", "Concentration", numeric: true, cell_class: "card-top"),
    column("recorded_at", "Recorded"),
  ]
  live table = data_table.table(
    @found.rows,
    line => "{line.number}",
    @columns,
    @query,
    default_sort: "-code",
    server_total: @found.total,
    is_loading: @found.query != @query,
    on.query: (@search, @filter, @sort, @page, @page_size) = value.parts(),
  )

  <title>"Standard Solutions Register"</title>
  <header>
    <hgroup><h1>"Register"</h1><p>"Stock solutions and their dilutions"</p></hgroup>
    <a class="button primary" href="/bottles/new"><Icon name={icons.plus}/>"Record a bottle"</a>
  </header>
  <div class="row toolbar">
    <data_table.Search table={@table}/>
    <data_table.Filter table={@table} field="kind"/>
  </div>
  <data_table.Table table={@table} label="Bottles" empty="No bottles have been recorded yet.">
    view cell(line, field) { <LineCell line={line} field={field}/> }
  </data_table.Table>
  <data_table.Footer table={@table}/>
  <SampleNotice/>
}

view LineCell(line: Line, field: Str) {
  match field {
    "code" => <a class="code row-link" href="/bottles/{line.number}">{codes.bottle(line.number)}</a>
    "name" => <div>
      {line.name}
      if line.is_corrected { <span class="badge corrected">"Corrected"</span> }
      if line.is_under_review {
        <span class="badge warning under-review">"Under review"</span>
      }
      <small>"{line.substance} in {line.solvent}"</small>
    </div>
    "kind" => <span class="made-from">{line.made_from}</span>
    "concentration" => <span class="figure">{line.concentration}</span>
    else => <div>{locale.moment_date(line.recorded_at)} <small>{line.recorded_by}</small></div>
  }
}
