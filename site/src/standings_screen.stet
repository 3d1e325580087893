// The first screen: who is ahead, and whose points are about to ripen.
import icons { Icon }
import locale
import ../../src/standings { League }
import ./league_table { LeagueTable }
import ./parts { Stat, lasted_text }
import ./ripening_table { RipeningTable }
import ./shell { Shell }
import ../../src/account

view StandingsScreen() at "/" in Shell {
  live league = await Server.standings.league()
  live me = await Server.account.me()

  <title>"Standings"</title>
  <header>
    <hgroup>
      <h1>"Standings"</h1>
      <p>{locale.date(@league.today, :full)}</p>
    </hgroup>
    <a class="button primary" href="/log"><Icon name={icons.wrench}/>"Log a repair"</a>
  </header>
  <Totals league={@league}/>
  <section>
    <hgroup>
      <h2>"The league"</h2>
      <p>"Only secure points count toward a place."</p>
    </hgroup>
    <LeagueTable standings={@league.standings} my_id={@me.id}/>
  </section>
  <section>
    <hgroup>
      <h2>"Ripening"</h2>
      <p>"These points become secure if the item stays out for thirty days."</p>
    </hgroup>
    <RipeningTable repairs={@league.ripening}/>
  </section>
}

view Totals(league: League) {
  <dl class="stats">
    <Stat label="Secure points" swatch="secure">{league.total.secure.with_commas()}</Stat>
    <Stat label="Provisional points" swatch="provisional">
      {league.total.provisional.with_commas()}
    </Stat>
    <Stat label="Points on offer" swatch="offered">{league.on_offer.with_commas()}</Stat>
    <Stat label="Repairs that lasted">{lasted_text(league.total)}</Stat>
  </dl>
}
