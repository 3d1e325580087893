// A season's standings, which are the league's on its own repairs alone.
import time { Date }
import server/backend { Now, User }
import ./access
import ./model/season { SavedSeason, Season }
import ./season_logbook { ShownSeasonEntry }
import ./seasons { ShownSeason }
import ./shown { ShownRepair, outcomes_shown }
import ./standings { League, all_repairs, are_consistent, league_of }
import ./state { State }
import ./true_standings { all_outcomes, is_true_league, offers, outcomes_in }

// What the Standings screen shows. `season` is none for all time.
pub data Board { season: ShownSeason?, league: League, entries: List<ShownSeasonEntry> = [] }

// The latest season that has begun, or all time if none has.
export query opening(_user: User, db: State, now: Now) -> Board {
  today = db.today(now)
  begun = db.seasons.all().to_list().filter(((_, it)) => it.details.first_day <= today)
  match begun.max_by(((_, it)) => it.details.first_day) {
    some((id, saved)) => board_of(db, today, id, saved)
    none => Board { season: none, league: league_of(db, today, all_repairs(db, today)) }
  }
}

export query one(_user: User, db: State, now: Now, id: Text) -> Board {
  claim succeeds == (db.seasons.row(id) is not none)
  claim if succeeds and db.seasons.row(id) is some(saved) { result.shows(db, db.today(now), saved) }

  board_of(db, db.today(now), id, access.existing_season(db, id))
}

spec fn Board.shows(self, db: State, today: Date, saved: SavedSeason) -> Bool {
  items = db.items.entries()
  @season?.details == saved.details
    and @league.on_offer == offers(items, is_retired: false)
    and is_true_league(@league, outcomes_in(saved.details, all_outcomes(items, today)))
}

fn board_of(db: State, today: Date, id: Str, saved: SavedSeason) -> Board {
  claim result.shows(db, today, saved)

  repairs = repairs_in(saved.details, all_repairs(db, today))
  Board {
    season: ShownSeason(today, id, saved),
    league: league_of(db, today, repairs),
    entries: season_logbook.of_season(db, id),
  }
}

fn repairs_in(season: Season, repairs: [ShownRepair]) -> List<ShownRepair> {
  proved require are_consistent(repairs)
  claim outcomes_shown(result) == outcomes_in(season, outcomes_shown(repairs))
  claim are_consistent(result)

  repairs.filter(it => it.passed_on() is some(day) and season.has_day(day))
}
