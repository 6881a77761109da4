// The first screen lists every bottle. Its search, filter and order are kept in the address.
import browser
import calls
import icons { Icon }
import locale
import time
import extra/data_table { FilterOption, Query, column }
import ../../share/codes
import ../../share/shelf_life { BottleState, expiry_text, state_on }
import ../../src/listing { Line }
import ../../src/spreadsheet
import ./as_of { AsOf, AsOfPicker, PastBanner }
import ./layout { Shell }
import ./parts { StateBadge }
import ./sample_notice { SampleNotice }
import ./today

const kinds: List<FilterOption> = [
  FilterOption { value: "weighing", label: "A weighing" },
  FilterOption { value: "dilution", label: "Another bottle" },
]

const states = BottleState.all.map(it => FilterOption { value: it.name, label: it.label })

view RegisterScreen(
  edit search: Text = "",
  edit filter: Text = "",
  edit sort: Text = "",
  edit page: Int = 1,
  edit page_size: Int = 25,
  edit day: time.Date? = none,
  edit minute: time.TimeOfDay? = none,
) at "/" in Shell {
  live when = AsOf { day: @day, minute: @minute }
  live query = Query {
    search: @search,
    filter: @filter,
    sort: @sort,
    page: @page,
    page_size: @page_size,
  }

  // This isn't awaited, since an awaited query can't be given today's date.
  live read_on = @day else today.date
  live latest = Server.listing.page(@query, @read_on, @when.cutoff())

  // The last rows stay while a search or a page is on its way, but never under another date.
  live kept = calls.keep_previous(@latest.map(answer => (@when.cutoff(), answer)))
  live found = if @kept.value is some((cutoff, answer)) and cutoff == @when.cutoff() {
    some(answer)
  } else {
    none
  }

  live columns = [
    column("code", "No.", cell_class: "card-top"),
    column("name", "Solution", cell_class: "wrap"),
    column("kind", "Made from", sortable: false, options: kinds, cell_class: "folds"),
    column("concentration", "Concentration", numeric: true, cell_class: "card-top"),
    column("state", "State", sortable: false, options: states),
    column("expiry", "Expiry", cell_class: "folds"),
    column("recorded_at", "Recorded", cell_class: "wide-only"),
  ]
  live table = data_table.table(
    @found?.rows,
    line => "{line.number}",
    @columns,
    @query,
    default_sort: "-code",
    server_total: @found?.total else 0,
    is_loading: @latest is none,
    own_filters: ["mark"],
    on.query: (@search, @filter, @sort, @page, @page_size) = value.parts(),
  )

  <title>"Standard Solutions Register"</title>
  <header>
    <hgroup><h1>"Register"</h1><p>"Stock solutions and their dilutions"</p></hgroup>
    <button class="ghost not-printed" on.click={await download(@query, @read_on, @when)}>
      <Icon name={icons.download}/>"Download"
    </button>
    <a class="button primary not-printed" href="/bottles/new">
      <Icon name={icons.plus}/>"Record a bottle"
    </a>
  </header>
  <div class="row toolbar">
    <data_table.Search table={@table}/>
    <data_table.Filter table={@table} field="kind"/>
    <data_table.Filter table={@table} field="state"/>
    <label>
      <input
        type="checkbox"
        checked={@query.filter_value("mark") == "check_dates"}
        on.change={@table.show(
          @query.with_filter_value("mark", if checked { "check_dates" } else { "" })
        )}
      />
      "Only “Check dates”"
    </label>
    <AsOfPicker day={edit @day} minute={edit @minute}/>
  </div>
  <PastBanner
    as_of={@when}
    is_answered={@found is not none}
    on.leave={(@day, @minute) = (none, none)}
  />
  if @latest.failure is some(error) {
    <p class="alert warning" role="alert">{error.message}</p>
    return
  }
  <data_table.Table
    table={@table}
    label="Bottles"
    empty={
      if @day is none {
        "No bottles have been recorded yet."
      } else {
        "No bottles had been recorded by then."
      }
    }
  >
    view cell(line, field) {
      <LineCell line={line} field={field} day={@read_on} when={@when}/>
    }
  </data_table.Table>
  <data_table.Footer table={@table}/>
  <SampleNotice/>
}

fn download(query: Query, read_on: time.Date, when: AsOf) {
  text = await Server.spreadsheet.text(query, read_on, when.cutoff())
  name: Text = if when.day is some(day) { "register-{day}.csv" } else { "register.csv" }
  Files.download(File([text], name))
}

view LineCell(line: Line, field: Str, day: time.Date, when: AsOf) {
  match field {
    "code" => <a class="code row-link" href={when.bottle_link(line.number)}>
      {codes.bottle(line.number)}
    </a>
    "name" => <div>
      <span class="name">"{line.name} "</span>
      if line.is_corrected { <span class="badge corrected">"Corrected"</span> }
      if line.is_under_review {
        <span class="badge warning under-review">"Under review"</span>
      }
      if line.has_clash { <span class="badge danger check-dates">"Check dates"</span> }
      <small>"{line.substance} in {line.solvent}"</small>
    </div>
    "kind" => "{line.made_from}"
    "concentration" => <div>
      <span class="figure">{line.concentration}</span>
      if line.changed_to is some(today) {
        <small class="since">
          if today == line.concentration { "corrected since" } else { "now {today}" }
        </small>
      }
    </div>
    "state" => <StateBadge state={state_on(day, line.expiry, line.is_discarded)}/>
    "expiry" => "{expiry_text(line.expiry)}"
    else => <div>{locale.moment_date(line.recorded_at)} <small>{line.recorded_by}</small></div>
  }
}
