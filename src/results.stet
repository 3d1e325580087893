// Declaring a season's results, and reading them back.
import calls { Seen }
import server/backend { Staff, Tx }
import ./access
import ./account { name_of }
import ./model/declaration { Declaration, RepairId, ResultRow }
import ./model/score { Score }
import ./model/season { SavedSeason, Season }
import ./season_standings { repairs_in }
import ./shown { Person, ShownRepair }
import ./standings { League, Standing, all_repairs, league_of }
import ./state { State }

// All that a coordinator decides on. It leaves out people's names and the points on offer, and its
// rows are in order of id, so that it only changes if the season or its results do.
pub data Proposal { id: Text, details: Season, rows: List<ResultRow>, total: Score }

pub fn Proposal.new(id: Str, details: Season, league: League) -> Proposal {
  rows = rows_of(league.standings).sorted_by(row => row.repairer_id[..])
  Proposal { id, details, rows, total: league.total }
}

export mutation declare(_staff: Staff, edit db: State, edit tx: Tx, seen: Seen<Proposal>) {
  (id, today) = (seen.value.id, db.today(tx.now))
  season = access.undeclared_season(db, id)
  if season.stage(today) is not :ready {
    fail calls.forbidden(
      "This season can't be declared until thirty days have passed since its last."
    )
  }

  repairs = repairs_in(season, all_repairs(db, today))
  league = league_of(db, today, repairs)
  seen.check_unchanged(
    Proposal(id, season, league),
    message: "This season or its results have changed. Check them, and declare it again.",
  )
  declaration = Declaration {
    author_id: tx.user_id,
    date: today,
    rows: rows_of(league.standings),
    total: league.total,
    secure_repairs: repairs.filter(it => it.status is :secure).map(it => it.id()),
  }

  db.seasons.put(id, SavedSeason { details: season, declaration })
  db.log_season(edit tx, id, season, :declared)
}

pub fn rows_of(standings: [Standing]) -> List<ResultRow> {
  standings.map(it => ResultRow { repairer_id: it.person.id, place: it.place, score: it.score })
}

// People appear under their current names.
pub fn standings_of(db: State, rows: [ResultRow]) -> List<Standing> {
  rows.map(row => Standing {
    person: Person { id: row.repairer_id, name: name_of(db, row.repairer_id) },
    place: row.place,
    score: row.score,
  })
}

pub fn winners_of(db: State, rows: [ResultRow]) -> List<Standing> {
  standings_of(db, rows.filter(row => row.has_won()))
}

// Those of a final season's repairs that were secure and are now cancelled, or the reverse.
pub fn changed_since(declared: Declaration, repairs: [ShownRepair]) -> List<ShownRepair> {
  were_secure = Set.of(declared.secure_repairs)
  repairs.filter(it => it.status == if were_secure.has(it.id()) { :cancelled } else { :secure })
}
