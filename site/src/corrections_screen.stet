// Every correction that has ever been proposed, with those that are waiting first.
import fields
import locale
import extra/data_table { FilterOption, column }
import ../../src/docket { Item }
import ../../src/register { Status }
import ./changes { Summary, summary_text }
import ./layout { Shell }

table words_for(status: Status) -> Str {
  :waiting     => "Waiting"
  :out_of_date => "Out of date"
  :approved    => "Approved"
  :rejected    => "Rejected"
  :withdrawn   => "Withdrawn"
}

table tone_for(status: Status) -> Literal {
  :waiting                   => "warning"
  :approved                  => "success"
  :rejected                  => "danger"
  :out_of_date or :withdrawn => "muted"
}

// The search reads `summary`, which is the text that's drawn for the differences.
data Row { item: Item, summary: Text }

Row is fields.Fields

fn Row.new(item: Item) -> Row { Row { item, summary: summary_text(item.differences) } }

view CorrectionsScreen() at "/corrections" in Shell {
  live items = await Server.docket.list()
  live open_first =
    @items.sorted_by(it => (it.decided_by is not none, -it.number)).map(it => Row(it))
  live statuses = Status.all.map(it => FilterOption { value: it.name, label: words_for(it) })
  live columns = [
    column("item.code", "No.", cell_class: "card-top"),
    column("item.bottle", "Correction", cell_class: "wrap", also_shows: ["summary"]),
    column("item.reached", "Bottles reached"),
    column("item.proposed_at", "Proposed", also_shows: ["item.proposed_by"]),
    column("item.status", "Status", options: @statuses, cell_class: "card-top", also_shows: [
      "item.decided_by",
    ]),
  ]
  live table = data_table.table(@open_first, it => it.item.code, @columns)

  <title>"Corrections"</title>
  <hgroup>
    <h1>"Corrections"</h1><p>"Every proposal stays on record, whatever was decided."</p>
  </hgroup>
  <div class="row toolbar">
    <data_table.Search table={@table}/>
    <data_table.Filter table={@table} field="item.status"/>
  </div>
  <data_table.Table
    table={@table}
    label="Corrections"
    empty="No corrections yet. To propose one, open a bottle in the register."
  >
    view cell(row, field) { <ItemCell item={row.item} field={field}/> }
  </data_table.Table>
  <data_table.Footer table={@table}/>
}

view ItemCell(item: Item, field: Str) {
  match field {
    "item.code" => <a class="code row-link" href="/corrections/{item.number}">{item.code}</a>
    "item.bottle" => <div>
      {item.bottle} <small><Summary differences={item.differences}/></small>
    </div>
    "item.reached" => "{item.reached}"
    "item.proposed_at" => <div>
      {locale.moment_date(item.proposed_at)} <small>{item.proposed_by}</small>
    </div>
    else => <div>
      <span class="badge {tone_for(item.status)}">{words_for(item.status)}</span>
      if item.decided_by is some(name) { <small>"by {name}"</small> }
    </div>
  }
}
