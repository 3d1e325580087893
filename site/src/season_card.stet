// What's above a season's standings: its dates, and how far it has come.
import calls
import icons { Icon }
import locale
import router
import widgets/dialog
import ../../src/seasons { SeasonVersion, ShownSeason }
import ./season_forms { ChangeSeasonDialog }
import ./season_parts { StageBadge, dates_text }

pub view SeasonCard(season: ShownSeason, is_coordinator: Bool) {
  <div class="card stack season">
    <header class="row">
      <hgroup>
        <h2>{season.details.name}</h2>
        <p>{dates_text(season.details)}</p>
      </hgroup>
      <StageBadge stage={season.stage}/>
    </header>
    match season.stage {
      :upcoming | :running | :ripening => <p>
        "It will be ready to declare on {locale.date(season.ready_on)}."
      </p>
      :ready => <p>
        "All its repairs have had their thirty days, so a coordinator can declare it."
      </p>
      :final => {}
    }
    if is_coordinator { <div class="row"><SettingButtons season={season}/></div> }
  </div>
}

view SettingButtons(season: ShownSeason) {
  live decision = calls.deciding_on(SeasonVersion { id: season.id, details: season.details })
  var is_changing = false

  fn remove() {
    detail = "Its repairs keep their points, which still count toward all time."
    if await dialog.confirm(
      "Remove {season.details.name}?",
      detail: detail,
      accept: "Remove it",
      is_destructive: true,
    ) {
      await Server.seasons.remove(@decision.seen)
      router.push("/seasons")
    }
  }

  <button class="ghost" on.click={@is_changing = true}><Icon name={icons.pencil}/>"Change"</button>
  <button class="ghost" on.click={await remove()}><Icon name={icons.trash}/>"Remove"</button>
  if @is_changing {
    <ChangeSeasonDialog season={season} on.close={@is_changing = false}/>
  }
}
