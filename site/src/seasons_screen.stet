// Every season, with the latest first.
import fields
import icons { Icon }
import time { Date }
import extra/data_table { Footer, Table, column }
import ../../share/season_stages { SeasonStage }
import ../../src/account
import ../../src/season_logbook
import ../../src/seasons { ShownSeason }
import ./logbooks { SeasonLogbook }
import ./season_forms { NewSeasonDialog }
import ./season_parts { StageBadge, dates_text, names_text }
import ./shell { Shell }

view SeasonsScreen() at "/seasons" in Shell {
  live seasons = await Server.seasons.list()
  live removed = await Server.season_logbook.of_removed()
  live me = await Server.account.me()
  var is_adding = false

  <title>"Seasons"</title>
  <header>
    <hgroup>
      <h1>"Seasons"</h1>
      <p>"A repair counts in the season in which it passes inspection."</p>
    </hgroup>
    if @me.is_coordinator {
      <button class="primary" on.click={@is_adding = true}>
        <Icon name={icons.plus}/>"Add a season"
      </button>
    }
  </header>
  <SeasonTable seasons={@seasons}/>
  if not @removed.is_empty() {
    <section>
      <h2>"Removed seasons"</h2>
      <SeasonLogbook entries={@removed}/>
    </section>
  }
  if @is_adding { <NewSeasonDialog on.close={@is_adding = false}/> }
}

pub data SeasonRow {
  id: Text,
  name: Text,
  first_day: Date,
  dates: Text,
  stage: SeasonStage,
  winners: Text,
}

pub SeasonRow is fields.Fields

fn SeasonRow.new(season: ShownSeason) -> SeasonRow {
  ShownSeason { id, details, stage, winners, .. } = season
  SeasonRow {
    id,
    name: details.name,
    first_day: details.first_day,
    dates: dates_text(details),
    stage,
    winners: if not winners.is_empty() {
      names_text(winners)
    } else if stage is :final {
      "No winner"
    } else {
      "–"
    },
  }
}

view SeasonTable(seasons: List<ShownSeason>) {
  live rows = seasons.map(season => SeasonRow(season))
  live columns = [
    column("name", "Season", cell_class: "wrap"),
    column("first_day", "Dates"),
    column("stage", "Stage", cell_class: "card-top"),
    column("winners", "Winners", sortable: false, cell_class: "wrap"),
  ]
  live table = data_table.table(@rows, row => row.id, @columns)

  <Table table={@table} label="Seasons" class="seasons in-pane" empty="There are no seasons yet.">
    view cell(row, field) {
      match field {
        "name" => <a class="row-link name" href="/seasons/{row.id}">{row.name}</a>
        "first_day" => "{row.dates}"
        "stage" => <StageBadge stage={row.stage}/>
        else => <span class="name">{row.winners}</span>
      }
    }
  </Table>
  if @table.page_count > 1 { <Footer table={@table}/> }
}
