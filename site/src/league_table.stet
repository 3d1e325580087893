// The league table, with each volunteer's secure and provisional points side by side.
import fields
import locale
import time { Date }
import extra/data_table { Footer, Table, column }
import ../../src/shown { Person }
import ../../src/standings { Standing }
import ./parts { PersonLink, lasted_text }

pub data LeagueRow {
  id: Text,
  place: Int?,
  name: Text,
  secure: Int,
  provisional: Int,
  lasted: Text,
  next_safe_on: Date?,
}

pub LeagueRow is fields.Fields

fn LeagueRow.new(standing: Standing) -> LeagueRow {
  Standing { person, place, score } = standing
  LeagueRow {
    id: person.id,
    place,
    name: person.name,
    secure: score.secure,
    provisional: score.provisional,
    lasted: lasted_text(score),
    next_safe_on: score.next_safe_on,
  }
}

pub view LeagueTable(standings: List<Standing>, my_id: Text, empty: Str) {
  live rows = standings.map(standing => LeagueRow(standing))
  live most_points: Scale = max(1, @rows.map(row => row.secure + row.provisional).max() else 0)
  live columns = [
    column("name", "Volunteer"),
    column("bar", "Points", has_data: false),
    column("secure", "Secure"),
    column("provisional", "Provisional"),
    column("next_safe_on", "Next safe"),
    column("lasted", "Lasted", sortable: false),
  ]
  live table = data_table.table(@rows, row => row.id, @columns)

  <Table table={@table} label="The league" class="league" cards={false} empty={empty}>
    view cell(row, field) {
      match field {
        "name" => <Entrant row={row} is_me={row.id == my_id}/>
        "bar" => <PointsBar row={row} most_points={@most_points}/>
        "secure" => <strong class="secure-points">{row.secure.with_commas()}</strong>
        "provisional" => <span class="provisional-points">{row.provisional.with_commas()}</span>
        "next_safe_on" => if row.next_safe_on is some(day) {
          {locale.date(day, :month_and_day)}
        } else {
          "–"
        }
        else => "{@table.cell_text(row, field)}"
      }
    }
  </Table>
  if @table.page_count > 1 { <Footer table={@table}/> }
}

view Entrant(row: LeagueRow, is_me: Bool) {
  <span class="entrant" class.me={is_me}>
    <span class="place" data-place={row.place}>
      if row.place is some(place) { "{place}" } else { "–" }
    </span>
    <PersonLink person={Person { id: row.id, name: row.name }}/>
  </span>
}

// The points that fill a whole bar.
type Scale = Int where it > 0

// Screen readers skip this, since the numbers are in the next two columns.
view PointsBar(row: LeagueRow, most_points: Scale) {
  <span class="points-bar" aria-hidden="true">
    <span class="swatch secure" style.width="{F64(row.secure) * 100.0 / F64(most_points)}%"></span>
    <span
      class="swatch provisional"
      style.width="{F64(row.provisional) * 100.0 / F64(most_points)}%"
    ></span>
  </span>
}
