// Every item that the charity has, to search and filter.
import fields
import extra/data_table { DataTable, FilterOption, Query, column }
import ../../share/stages { Stage }
import ../../src/equipment { ListedItem }
import ./item_forms { BookInButton }
import ./shell { Shell }
import ./tag_column { TagCell, TagSearch, tag_column }

pub data EquipmentRow {
  id: Text,
  tag: TagCell,
  kind: Text,
  model: Text,
  stage: Stage,
  repair_count: Int,
  offer: Int,
}

pub EquipmentRow is fields.Fields

fn EquipmentRow.new(item: ListedItem, search: TagSearch) -> EquipmentRow {
  details = item.details
  EquipmentRow {
    id: item.id,
    tag: search.cell(details.tag, item.tag_key),
    kind: details.kind.label,
    model: details.model,
    stage: item.stage,
    repair_count: item.repair_count,
    offer: item.offer,
  }
}

view EquipmentScreen() at "/equipment" in Shell {
  live items = await Server.equipment.list()
  var query = Query {}
  live search = TagSearch(@query.search)
  live rows = @items.map(item => EquipmentRow(item, @search))
  live statuses = Stage.all.map(it => FilterOption { value: it.name, label: it.label })
  live columns = [
    tag_column("Tag"),
    column("kind", "Kind", filter: true),
    column("model", "Make and model"),
    column("stage", "Status", options: @statuses, cell_class: "card-top"),
    column("repair_count", "Repairs", cell_class: "wide-only"),
    column("offer", "On offer", cell_class: "wide-only"),
  ]
  live table = data_table.table(
    @rows,
    row => row.id,
    @columns,
    @query,
    default_sort: "tag.text",
    on.query: @query = value,
  )

  <title>"Equipment"</title>
  <header>
    <hgroup><h1>"Equipment"</h1><p>"Everything that has been through the workshop."</p></hgroup>
    <BookInButton/>
  </header>
  <DataTable
    table={@table}
    label="Equipment"
    class="in-pane"
    empty="Nothing has been booked in yet."
  >
    view cell(row, field) {
      match field {
        "tag.text" => <a class="row-link" href="/equipment/{row.id}">{row.tag.text}</a>
        "stage" => <span class="badge {row.stage.tone}">{row.stage.label}</span>
        "offer" => if row.offer > 0 { <span class="offer">"+{row.offer}"</span> } else { "–" }
        else => "{@table.cell_text(row, field)}"
      }
    }
  </DataTable>
}
