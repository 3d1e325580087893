// One volunteer's points, and every repair behind them.
import fields
import locale
import time { Date }
import extra/data_table { DataTable, FilterOption, Query, column }
import ../../share/tags
import ../../src/model/repair { Status }
import ../../src/shown { ShownRepair }
import ../../src/standings { Standing }
import ./parts { Stat, StatusBadge, lasted_text, status_label }
import ./season_places { PlaceTable }
import ./shell { Shell }
import ./tag_column { TagCell, TagSearch, tag_column }

view VolunteerScreen(id: Text) at "/volunteers/{id}" in Shell {
  live record = await Server.standings.volunteer(id)
  live standing = @record.standing

  <title>{@standing.person.name}</title>
  <hgroup>
    <h1>{@standing.person.name}</h1>
    <p>"{@record.repairs.size.with_noun("repair", "repairs")} logged"</p>
  </hgroup>
  <h2>"All time"</h2>
  <dl class="stats">
    <Stat label="Secure points" swatch="secure">{@standing.score.secure.with_commas()}</Stat>
    <Stat label="Provisional points" swatch="provisional">
      {@standing.score.provisional.with_commas()}
    </Stat>
    <Stat label="Place in the league">
      if @standing.place is some(place) { "{place}" } else { "–" }
    </Stat>
    <Stat label="Repairs that lasted">{lasted_text(@standing.score)}</Stat>
  </dl>
  if not @record.seasons.is_empty() {
    <section>
      <h2>"Seasons"</h2>
      <PlaceTable places={@record.seasons}/>
    </section>
  }
  <section>
    <h2>"Repairs"</h2>
    <RepairTable repairs={@record.repairs}/>
  </section>
}

pub data RepairRow {
  item_id: Text,
  number: Int,
  tag: TagCell,
  work: Text,
  date: Date,
  status: Status,
  points: Int,
  safe_on: Date?,
}

pub RepairRow is fields.Fields

fn RepairRow.new(repair: ShownRepair, search: TagSearch) -> RepairRow {
  ShownRepair { item_id, number, details, work, date, status, points, .. } = repair
  safe_on = if status is :cancelled { none } else { repair.safe_on }
  tag = search.cell(details.tag, tags.key_of(details.tag))
  RepairRow { item_id, number, tag, work, date, status, points, safe_on }
}

view RepairTable(repairs: List<ShownRepair>) {
  var query = Query {}
  live search = TagSearch(@query.search)
  live rows = repairs.map(repair => RepairRow(repair, @search))
  live statuses = Status.all.map(it => FilterOption { value: it.name, label: status_label(it) })
  live columns = [
    tag_column("Item"),
    column("work", "Work", sortable: false, cell_class: "wrap wide-only"),
    column("date", "Logged"),
    column("status", "Status", options: @statuses, cell_class: "card-top"),
    column("points", "Points"),
    column("safe_on", "Safe on"),
  ]
  live table = data_table.table(
    @rows,
    row => "{row.item_id}/{row.number}",
    @columns,
    @query,
    on.query: @query = value,
  )

  <DataTable
    table={@table}
    label="Repairs"
    class="repairs in-pane"
    empty="No repairs have been logged yet."
  >
    view cell(row, field) {
      match field {
        "tag.text" => <a class="row-link" href="/equipment/{row.item_id}">{row.tag.text}</a>
        "date" => "{locale.date(row.date)}"
        "status" => <StatusBadge status={row.status}/>
        "points" => if row.points > 0 {
          <span class="points {row.status.name}">"{row.points}"</span>
        } else {
          "–"
        }
        "safe_on" => if row.safe_on is some(day) { {locale.date(day)} } else { "–" }
        else => "{@table.cell_text(row, field)}"
      }
    }
  </DataTable>
}
