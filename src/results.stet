// Declaring a season's results, and reading them back.
import calls { Seen }
import server/backend { Staff, Tx }
import ./access
import ./account { name_of }
import ./model/declaration { Declaration, RepairId, ResultRow }
import ./model/score { Score }
import ./model/season { SavedSeason, Season }
import ./season_standings { repairs_in }
import ./shown { Person, ShownRepair }
import ./standings { League, Standing, all_repairs, league_of }
import ./state { State }
import ./true_standings {
  all_outcomes, is_true_declaration, is_true_league, outcomes_in, shows_declaration,
}

// All that a coordinator decides on. It leaves out people's names and the points on offer, and its
// rows are in order of id, so that it only changes if the season or its results do.
pub data Proposal { id: Text, details: Season, rows: List<ResultRow>, total: Score }

pub fn Proposal.new(id: Str, details: Season, league: League) -> Proposal {
  rows = rows_of(league.standings).sorted_by(row => row.repairer_id[..])
  Proposal { id, details, rows, total: league.total }
}

export mutation declare(_staff: Staff, edit db: State, edit tx: Tx, seen: Seen<Proposal>) {
  spec shown = seen.value
  spec day = (old db).today(old tx.now)
  spec its_own = outcomes_in(shown.details, all_outcomes((old db).items.entries(), day))

  // What's saved is what was shown, and is the season's true standings.
  claim if succeeds {
    db.seasons.row(shown.id) is some(saved)
      and saved.details == shown.details
      and saved.declaration is some(declared)
      and declared.total == shown.total
      and is_permutation(declared.rows, shown.rows)
      and is_true_declaration(declared, its_own)
  }

  // No repair is declared before it has had its thirty days.
  claim if succeeds {
    every it in its_own {
      it.passed_day is some(passed) and passed + 30 < day.day_number()
    }
  }

  (id, today) = (seen.value.id, db.today(tx.now))
  season = access.undeclared_season(db, id)
  if season.stage(today) is not :ready {
    fail calls.forbidden(
      "This season isn't ready. It can be declared once its thirty days of ripening are over."
    )
  }

  repairs = repairs_in(season, all_repairs(db, today))
  league = league_of(db, today, repairs)
  seen.check_unchanged(
    Proposal(id, season, league),
    message: "This season or its results have changed. Check them, and declare it again.",
  )
  proof true_standings.a_ready_season_has_ripened(db.items.entries(), season, today)
  declaration = declaration_of(league, repairs, tx.user_id)

  // This is the league that `is_true_declaration` asks for.
  prove is_true_league(league, its_own) and shows_declaration(league, declaration)
  db.seasons.put(id, SavedSeason { details: season, declaration })
  db.log_season(edit tx, id, season, :declared)
}

fn declaration_of(league: League, repairs: [ShownRepair], author_id: Str) -> Declaration {
  claim if league.ripening.is_empty() { shows_declaration(league, result) }
  claim result.rows == rows_of(league.standings) and result.total == league.total
  claim result.author_id == author_id and result.date == league.today

  Declaration {
    author_id,
    date: league.today,
    rows: rows_of(league.standings),
    total: league.total,
    secure_repairs: repairs.filter(it => it.status is :secure).map(it => it.id()),
  }
}

pub fn rows_of(standings: [Standing]) -> List<ResultRow> {
  standings.map(it => ResultRow { repairer_id: it.person.id, place: it.place, score: it.score })
}

// People appear under their current names.
pub fn with_names(db: State, rows: [ResultRow]) -> List<Standing> {
  rows.map(row => Standing {
    person: Person { id: row.repairer_id, name: name_of(db, row.repairer_id) },
    place: row.place,
    score: row.score,
  })
}

pub fn winners_of(db: State, rows: [ResultRow]) -> List<Standing> {
  claim result.map(it => it.person.id)
    == rows.filter(row => row.place == 1).map(row => row.repairer_id)

  with_names(db, rows.filter(row => row.has_won()))
}

// Those of a final season's repairs that were secure and are now cancelled, or the reverse.
pub fn changed_since(declared: Declaration, repairs: [ShownRepair]) -> List<ShownRepair> {
  were_secure = Set.of(declared.secure_repairs)
  repairs.filter(it => it.status == if were_secure.has(it.id()) { :cancelled } else { :secure })
}
