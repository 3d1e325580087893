// What's above a season's standings: its dates, how far it has come, and who won.
import calls
import icons { Icon }
import locale
import router
import widgets/dialog
import ../../src/results { Proposal }
import ../../src/season_standings { Conclusion }
import ../../src/seasons { SeasonVersion, ShownSeason }
import ../../src/standings { Standing }
import ./parts { PersonLink, points_text }
import ./season_forms { ChangeSeasonDialog }
import ./season_parts { StageBadge, dates_text, names_text }

pub view SeasonCard(season: ShownSeason, conclusion: Conclusion, is_coordinator: Bool) {
  <div class="card stack season">
    <header class="row">
      <hgroup>
        <h2>{season.details.name}</h2>
        <p>{dates_text(season.details)}</p>
      </hgroup>
      <StageBadge stage={season.stage}/>
    </header>
    match conclusion {
      :open => <p>"It will be ready to declare on {locale.date(season.ready_on)}."</p>
      :proposed(_, winners) => <p class="forecast">
        "All its repairs have had their thirty days. If it's declared now, {forecast(winners)}."
      </p>
      :declared(author, date, _) => {
        <Winners winners={season.winners}/>
        <p class="muted">"Declared by {author} on {locale.date(date)}."</p>
      }
    }
    if is_coordinator and season.stage is not :final {
      <div class="row">
        if conclusion is :proposed(proposal, winners) {
          <DeclareButton proposal={proposal} winners={winners}/>
        }
        <SettingButtons season={season}/>
      </div>
    }
  </div>
}

fn forecast(winners: [Standing]) -> Text {
  points = points_text(winners.first()?.score.secure else return "there's no winner")
  "{names_text(winners)} {if winners.size == 1 { "wins" } else { "win" }} with {points}"
}

view Winners(winners: List<Standing>) {
  if winners.first() is some(first) {
    <div class="winners">
      <span class="trophy"><Icon name={icons.trophy}/></span>
      <div>
        <p class="title">
          if winners.size == 1 { "Winner" } else { "Joint winners" }
        </p>
        <ul class="row">
          for winner in winners key winner.person.id {
            <li><PersonLink person={winner.person}/></li>
          }
        </ul>
        <p>"Congratulations on {points_text(first.score.secure)} that lasted!"</p>
      </div>
    </div>
  } else {
    <p>"Nobody had secure points, so there's no winner."</p>
  }
}

view DeclareButton(proposal: Proposal, winners: List<Standing>) {
  live decision = calls.deciding_on(proposal)

  fn declare() {
    detail = "As it stands, {forecast(winners)}. Declaring makes these results final, for good."
    if await dialog.confirm(
      "Declare {proposal.details.name}?",
      detail: detail,
      accept: "Declare it",
    ) {
      await Server.results.declare(@decision.seen)
    }
  }

  <button class="primary" on.click={await declare()}>
    <Icon name={icons.trophy}/>"Declare the results"
  </button>
}

view SettingButtons(season: ShownSeason) {
  live decision = calls.deciding_on(SeasonVersion { id: season.id, details: season.details })
  var is_changing = false

  fn remove() {
    detail = "Its repairs keep their points, which still count toward all time."
    if await dialog.confirm(
      "Remove {season.details.name}?",
      detail: detail,
      accept: "Remove it",
      is_destructive: true,
    ) {
      await Server.seasons.remove(@decision.seen)
      router.push("/seasons")
    }
  }

  <button class="ghost" on.click={@is_changing = true}><Icon name={icons.pencil}/>"Change"</button>
  <button class="ghost" on.click={await remove()}><Icon name={icons.trash}/>"Remove"</button>
  if @is_changing {
    <ChangeSeasonDialog season={season} on.close={@is_changing = false}/>
  }
}
