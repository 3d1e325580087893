// Each repair whose points are provisional, with the date that it becomes safe.
import fields
import locale
import time { Date }
import extra/data_table { Footer, Table, column }
import ../../src/shown { Person, ShownRepair }
import ./parts { PersonLink, RipeningBar }

pub data RipeningRow {
  item_id: Text,
  tag: Text,
  kind: Text,
  repairer: Person,
  points: Int,
  day: Int,
  safe_on: Date?,
}

pub RipeningRow is fields.Fields

fn RipeningRow.new(repair: ShownRepair) -> RipeningRow {
  ShownRepair { item_id, details, repairer, points, day, safe_on, .. } = repair
  RipeningRow {
    item_id,
    tag: details.tag,
    kind: details.kind.label,
    repairer,
    points,
    day,
    safe_on,
  }
}

pub view RipeningTable(repairs: List<ShownRepair>) {
  live rows = repairs.map(repair => RipeningRow(repair))
  live columns = [
    column("tag", "Item"),
    column("repairer.name", "Mended by"),
    column("points", "Points"),
    column("progress", "Thirty days", has_data: false),
    column("safe_on", "Safe on"),
  ]

  // An item has only one provisional repair, so its id tells the rows apart.
  live table = data_table.table(@rows, row => row.item_id, @columns)

  <Table
    table={@table}
    label="Ripening"
    class="ripening in-pane"
    empty="No points are ripening just now."
  >
    view cell(row, field) {
      match field {
        "tag" => <span>
          <a href="/equipment/{row.item_id}">{row.tag}</a><span class="muted">" {row.kind}"</span>
        </span>
        "repairer.name" => <PersonLink person={row.repairer}/>
        "points" => <span class="provisional-points">"{row.points}"</span>
        "progress" => <span class="progress"><RipeningBar day={row.day}/>"Day {row.day}"</span>
        else => if row.safe_on is some(day) { {locale.date(day)} }
      }
    }
  </Table>
  if @table.page_count > 1 { <Footer table={@table}/> }
}
