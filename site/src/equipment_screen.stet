// Every item that the charity has, to search and filter.
import fields
import extra/data_table { DataTable, column }
import ../../src/equipment { ListedItem }
import ./item_forms { BookInButton }
import ./shell { Shell }

pub data EquipmentRow { id: Text, tag: Text, kind: Text, model: Text }
pub EquipmentRow is fields.Fields

fn EquipmentRow.new(item: ListedItem) -> EquipmentRow {
  details = item.details
  EquipmentRow { id: item.id, tag: details.tag, kind: details.kind.label, model: details.model }
}

view EquipmentScreen() at "/" in Shell {
  live items = await Server.equipment.list()
  live rows = @items.map(item => EquipmentRow(item))
  live columns = [
    column("tag", "Tag"),
    column("kind", "Kind", filter: true),
    column("model", "Make and model"),
  ]
  live table = data_table.table(@rows, row => row.id, @columns, default_sort: "tag")

  <title>"Equipment"</title>
  <header>
    <hgroup><h1>"Equipment"</h1><p>"Everything that has been through the workshop."</p></hgroup>
    <BookInButton/>
  </header>
  <DataTable table={@table} label="Equipment" empty="Nothing has been booked in yet."/>
}
