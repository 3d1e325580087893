// A volunteer's place and points in each season where they have a row.
import fields
import icons { Icon }
import extra/data_table { Footer, Table, column }
import ../../share/season_stages { SeasonStage }
import ../../src/season_standings { SeasonPlace }
import ./season_parts { StageBadge }

pub data PlaceRow {
  id: Text,
  name: Text,
  stage: SeasonStage,
  place: Int?,
  secure: Int,
  provisional: Int,
  has_won: Bool,
}

pub PlaceRow is fields.Fields

fn PlaceRow.new(entry: SeasonPlace) -> PlaceRow {
  SeasonPlace { id, name, stage, place, score, has_won } = entry
  PlaceRow { id, name, stage, place, secure: score.secure, provisional: score.provisional, has_won }
}

pub view PlaceTable(places: List<SeasonPlace>) {
  live rows = places.map(entry => PlaceRow(entry))
  live columns = [
    column("name", "Season", cell_class: "wrap"),
    column("stage", "Stage", cell_class: "card-top"),
    column("place", "Place"),
    column("secure", "Secure"),
    column("provisional", "Provisional"),
  ]
  live table = data_table.table(@rows, row => row.id, @columns)

  <Table table={@table} label="Seasons" class="season-places in-pane">
    view cell(row, field) {
      match field {
        "name" => <span>
          <a class="row-link name" href="/seasons/{row.id}">{row.name}</a>
          if row.has_won {
            <span class="badge won"><Icon name={icons.trophy}/>"Winner"</span>
          }
        </span>
        "stage" => <StageBadge stage={row.stage}/>
        "place" => if row.place is some(place) { "{place}" } else { "–" }
        "secure" => <strong class="secure-points">{row.secure.with_commas()}</strong>
        else => <span class="provisional-points">{row.provisional.with_commas()}</span>
      }
    }
  </Table>
  if @table.page_count > 1 { <Footer table={@table}/> }
}
