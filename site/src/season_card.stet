// What's above a season's standings: its dates, and how far it has come.
import locale
import ../../src/seasons { ShownSeason }
import ./season_parts { StageBadge, dates_text }

pub view SeasonCard(season: ShownSeason) {
  <div class="card stack season">
    <header class="row">
      <hgroup>
        <h2>{season.details.name}</h2>
        <p>{dates_text(season.details)}</p>
      </hgroup>
      <StageBadge stage={season.stage}/>
    </header>
    match season.stage {
      :upcoming | :running | :ripening => <p>
        "It will be ready to declare on {locale.date(season.ready_on)}."
      </p>
      :ready => <p>
        "All its repairs have had their thirty days, so a coordinator can declare it."
      </p>
      :final => {}
    }
  </div>
}
