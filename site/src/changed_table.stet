// A final season's repairs that a return has cancelled since, or that are secure again.
import fields
import extra/data_table { Footer, Table, column }
import ../../src/shown { Person, ShownRepair }
import ./parts { PersonLink }

pub data ChangedRow {
  item_id: Text,
  number: Int,
  tag: Text,
  repairer: Person,
  points: Int,
  is_secure: Bool,
}

pub ChangedRow is fields.Fields

fn ChangedRow.new(repair: ShownRepair) -> ChangedRow {
  ShownRepair { item_id, number, details, repairer, points, status, .. } = repair
  ChangedRow { item_id, number, tag: details.tag, repairer, points, is_secure: status is :secure }
}

pub view ChangedTable(repairs: List<ShownRepair>) {
  live rows = repairs.map(repair => ChangedRow(repair))
  live columns = [
    column("tag", "Item"),
    column("repairer.name", "Mended by"),
    column("points", "Points"),
    column("is_secure", "Now", cell_class: "card-top"),
  ]
  live table = data_table.table(@rows, row => "{row.item_id}/{row.number}", @columns)

  <Table
    table={@table}
    label="Since it was declared"
    class="changed in-pane"
    empty="Every repair stands as it was declared."
  >
    view cell(row, field) {
      match field {
        "tag" => <a href="/equipment/{row.item_id}">{row.tag}</a>
        "repairer.name" => <PersonLink person={row.repairer}/>
        "points" => "{row.points}"
        else => if row.is_secure {
          <span class="badge success">"Secure again"</span>
        } else {
          <span class="badge danger">"Cancelled since"</span>
        }
      }
    }
  </Table>
  if @table.page_count > 1 { <Footer table={@table}/> }
}
