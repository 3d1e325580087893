// The first screen: who is ahead, and whose points are about to ripen, in a season or for all time.
import icons { Icon }
import locale
import widgets/menus { Menu, MenuLink }
import ../../src/account { Me }
import ../../src/season_standings { Board }
import ../../src/seasons
import ../../src/standings { League }
import ./changed_table { ChangedTable }
import ./league_table { LeagueTable }
import ./logbooks { SeasonLogbook }
import ./parts { Stat, lasted_text }
import ./ripening_table { RipeningTable }
import ./season_card { SeasonCard }
import ./shell { Shell }

view OpeningScreen() at "/" in Shell {
  live board = await Server.season_standings.opening()
  live me = await Server.account.me()

  <Standings board={@board} me={@me} key={@board.season?.id else ""}/>
}

view SeasonScreen(id: Text) at "/seasons/{id}" in Shell {
  live board = await Server.season_standings.one(id)
  live me = await Server.account.me()

  <Standings board={@board} me={@me}/>
}

view AllTimeScreen() at "/all-time" in Shell {
  live league = await Server.standings.league()
  live me = await Server.account.me()

  <Standings board={Board { season: none, league: @league }} me={@me}/>
}

view Standings(board: Board, me: Me) {
  live name = board.season?.details.name else "All time"

  <title>"Standings: {@name}"</title>
  <header>
    <hgroup>
      <h1>"Standings"</h1>
      <p>{locale.date(board.league.today, :full)}</p>
    </hgroup>
    <a class="button primary" href="/log"><Icon name={icons.wrench}/>"Log a repair"</a>
  </header>
  <div class="row season-picker">
    <SeasonMenu name={@name} current_id={board.season?.id}/>
    <a class="button" href="/seasons">"List of seasons"</a>
  </div>
  if board.season is some(season) {
    <SeasonCard season={season} conclusion={board.conclusion} is_coordinator={me.is_coordinator}/>
  }
  <Totals league={board.league}/>
  if board.season is not none {
    <p class="muted"><small>"Points on offer are the whole workshop's, as of today."</small></p>
  }
  <section>
    <hgroup>
      <h2>"The league"</h2>
      <p>"Only secure points count toward a place."</p>
    </hgroup>
    <LeagueTable
      standings={board.league.standings}
      my_id={me.id}
      empty={
        if board.season is none {
          "The league begins when the first repair passes inspection."
        } else {
          "No repair has passed inspection in this season."
        }
      }
    />
  </section>
  if board.conclusion is :open {
    <section>
      <hgroup>
        <h2>"Ripening"</h2>
        <p>"These points become secure if the item stays out for thirty days."</p>
      </hgroup>
      <RipeningTable repairs={board.league.ripening}/>
    </section>
  }
  if board.conclusion is :declared(_, _, changed) {
    <section>
      <hgroup>
        <h2>"Since it was declared"</h2>
        <p>
          "A return can still be recorded or undone. That changes all time, but these results stand."
        </p>
      </hgroup>
      <ChangedTable repairs={changed}/>
    </section>
  }
  if not board.entries.is_empty() {
    <section>
      <h2>"Logbook"</h2>
      <SeasonLogbook entries={board.entries}/>
    </section>
  }
}

view SeasonMenu(name: Text, current_id: Text?) {
  live seasons = Server.seasons.list()

  <Menu popup_label="Show the standings for" popup_class="season-menu">
    view label() {
      <Icon name={icons.calendar_range}/><span>{name}</span><Icon name={icons.chevron_down}/>
    }
    <MenuLink href="/all-time" aria-current={if current_id is none { "page" }}>
      "All time"
    </MenuLink>
    for season in (@seasons else []) {
      <MenuLink href="/seasons/{season.id}" aria-current={if current_id == season.id { "page" }}>
        {season.details.name}
      </MenuLink>
    }
  </Menu>
}

view Totals(league: League) {
  <dl class="stats">
    <Stat label="Secure points" swatch="secure">{league.total.secure.with_commas()}</Stat>
    <Stat label="Provisional points" swatch="provisional">
      {league.total.provisional.with_commas()}
    </Stat>
    <Stat label="Points on offer" swatch="offered">{league.on_offer.with_commas()}</Stat>
    <Stat label="Repairs that lasted">{lasted_text(league.total)}</Stat>
  </dl>
}
