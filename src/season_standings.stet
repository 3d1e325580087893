// A season's standings, which are the league's on its own repairs alone.
import time { Date }
import server/backend { Now, User }
import ../share/season_stages { SeasonStage }
import ./access
import ./account { name_of }
import ./model/declaration { Declaration, ResultRow }
import ./model/score { Score }
import ./model/season { SavedSeason, Season }
import ./results { Proposal }
import ./season_logbook { ShownSeasonEntry }
import ./seasons { ShownSeason }
import ./shown { ShownRepair, outcomes_shown }
import ./standings { League, Standing, all_repairs, are_consistent, league_of }
import ./state { State }
import ./true_standings { all_outcomes, is_true_league, offers, outcomes_in }

// What the Standings screen shows. `season` is none for all time.
pub data Board {
  season: ShownSeason?,
  league: League,
  conclusion: Conclusion = :open,
  entries: List<ShownSeasonEntry> = [],
}

pub type Conclusion =
  | open
  | proposed(proposal: Proposal, winners: List<Standing>)
  | declared(author: Text, date: Date, changed_since: List<ShownRepair>)

// The latest season that has begun, or all time if none has.
export query opening(_user: User, db: State, now: Now) -> Board {
  claim succeeds and match result.season {
    some(season) =>
      db.seasons.row(season.id) is some(saved) and result.shows(db, db.today(now), saved)
    none => is_true_league(result.league, all_outcomes(db.items.entries(), db.today(now)))
  }

  today = db.today(now)
  match seasons.latest_first(db).first_where(((_, it)) => it.details.first_day <= today) {
    some((id, saved)) => board_of(db, today, id, saved)
    none => Board { season: none, league: league_of(db, today, all_repairs(db, today)) }
  }
}

export query one(_user: User, db: State, now: Now, id: Text) -> Board {
  claim succeeds == (db.seasons.row(id) is not none)
  claim if succeeds and db.seasons.row(id) is some(saved) { result.shows(db, db.today(now), saved) }

  board_of(db, db.today(now), id, access.existing_season(db, id))
}

spec fn Board.shows(self, db: State, today: Date, saved: SavedSeason) -> Bool {
  items = db.items.entries()
  @season?.details == saved.details
    and @league.on_offer == offers(items, is_retired: false)
    and match saved.declaration {
      none => is_true_league(@league, outcomes_in(saved.details, all_outcomes(items, today)))
      some(declared) => true_standings.shows_declaration(@league, declared)
    }
}

fn board_of(db: State, today: Date, id: Str, saved: SavedSeason) -> Board {
  claim result.season?.id == id and result.shows(db, today, saved)

  season = ShownSeason(db, today, id, saved)
  entries = season_logbook.of_season(db, id)
  repairs = repairs_in(saved.details, all_repairs(db, today))
  if saved.declaration is some(declared) {
    changed = results.changed_since(declared, repairs)
    conclusion = Conclusion.declared(name_of(db, declared.author_id), declared.date, changed)
    return Board { season, league: final_league(db, today, declared), conclusion, entries }
  }

  league = league_of(db, today, repairs)
  if season.stage is not :ready { return Board { season, league, entries } }
  proposal = Proposal(id, saved.details, league)
  winners = results.winners_of(db, results.rows_of(league.standings))
  Board { season, league, conclusion: :proposed(proposal, winners), entries }
}

fn final_league(db: State, today: Date, declared: Declaration) -> League {
  League {
    today,
    standings: results.with_names(db, declared.rows),
    total: declared.total,
    on_offer: standings.points_on_offer(db),
    ripening: [],
  }
}

// Someone's row in the season with this id.
pub data SeasonPlace {
  id: Text,
  name: Text,
  stage: SeasonStage,
  place: Int?,
  score: Score,
  has_won: Bool,
}

// `repairs` are everyone's. The latest season comes first.
pub fn places_of(
  db: State,
  today: Date,
  person_id: Str,
  repairs: [ShownRepair],
) -> List<SeasonPlace> {
  proved require are_consistent(repairs)

  own = repairs.filter(it => it.repairer.id == person_id)
  seasons.latest_first(db).filter_map(((id, saved)) => {
    // This saves working out the table of a season that they have no part in.
    if saved.declaration is none and not own.any(it => it.has_passed_in(saved.details)) {
      return none
    }

    row = try rows_in(saved, repairs).first_where(it => it.repairer_id == person_id)
    has_won = saved.declaration is not none and row.has_won()
    some(SeasonPlace {
      id,
      name: saved.details.name,
      stage: saved.stage(today),
      place: row.place,
      score: row.score,
      has_won,
    })
  })
}

fn rows_in(saved: SavedSeason, repairs: [ShownRepair]) -> List<ResultRow> {
  proved require are_consistent(repairs)

  saved.declaration?.rows
    else results.rows_of(standings.standings_of(repairs_in(saved.details, repairs)))
}

pub fn repairs_in(season: Season, repairs: [ShownRepair]) -> List<ShownRepair> {
  proved require are_consistent(repairs)
  claim outcomes_shown(result) == outcomes_in(season, outcomes_shown(repairs))
  claim are_consistent(result)

  repairs.filter(it => it.has_passed_in(season))
}
