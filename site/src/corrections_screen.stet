// Every correction that has ever been proposed, with those that are waiting first.
import locale
import extra/data_table { FilterOption, column }
import ../../src/docket { Item, Status }
import ./layout { Shell }
import ./parts { Summary }

table words_for(status: Status) -> Str {
  :waiting     => "Waiting"
  :out_of_date => "Out of date"
  :approved    => "Approved"
  :rejected    => "Rejected"
  :withdrawn   => "Withdrawn"
}

table tone_for(status: Status) -> Literal {
  :waiting                   => "warning"
  :approved                  => "success"
  :rejected                  => "danger"
  :out_of_date or :withdrawn => "muted"
}

view CorrectionsScreen() at "/corrections" in Shell {
  live items = await Server.docket.list()
  live open_first = @items.sorted_by(it => (it.decided_by is not none, -it.number))
  live statuses = Status.all.map(it => FilterOption { value: it.name, label: words_for(it) })
  live columns = [
    column("code", "No.", cell_class: "card-top"),
    column("bottle", "Correction", cell_class: "wrap", also_shows: ["summary"]),
    column("reached", "Bottles reached"),
    column("proposed_at", "Proposed", also_shows: ["proposed_by"]),
    column("status", "Status", options: @statuses, cell_class: "card-top", also_shows: [
      "decided_by",
    ]),
  ]
  live table = data_table.table(@open_first, it => it.code, @columns)

  <title>"Corrections"</title>
  <hgroup>
    <h1>"Corrections"</h1><p>"Every proposal stays on record, whatever was decided."</p>
  </hgroup>
  <div class="row toolbar">
    <data_table.Search table={@table}/>
    <data_table.Filter table={@table} field="status"/>
  </div>
  <data_table.Table
    table={@table}
    label="Corrections"
    empty="No corrections yet. To propose one, open a bottle in the register."
  >
    view cell(item, field) { <ItemCell item={item} field={field}/> }
  </data_table.Table>
  <data_table.Footer table={@table}/>
}

view ItemCell(item: Item, field: Str) {
  match field {
    "code" => <a class="code row-link" href="/corrections/{item.number}">{item.code}</a>
    "bottle" => <div>{item.bottle} <small><Summary differences={item.differences}/></small></div>
    "reached" => "{item.reached}"
    "proposed_at" => <div>
      {locale.moment_date(item.proposed_at)} <small>{item.proposed_by}</small>
    </div>
    else => <div>
      <span class="badge {tone_for(item.status)}">{words_for(item.status)}</span>
      if item.decided_by is some(name) { <small>"by {name}"</small> }
    </div>
  }
}
