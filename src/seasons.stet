// The list of seasons, and how a coordinator sets them.
import calls { Edit, Seen }
import time { Date }
import server/backend { Now, Staff, Tx, User }
import ../share/season_stages { SeasonStage }
import ../share/typed_text { name_key, tidied }
import ./access
import ./model/season { SavedSeason, Season, SeasonName }
import ./results
import ./shown { ShownRepair }
import ./standings { Standing }
import ./state { State }
import ./uniqueness { another_has }

pub data ShownSeason {
  key id: Text,
  details: Season,
  stage: SeasonStage,
  ready_on: Date,
  winners: List<Standing>,  // empty until it's final
}

pub fn ShownSeason.new(db: State, today: Date, id: Str, saved: SavedSeason) -> ShownSeason {
  ShownSeason {
    id,
    details: saved.details,
    stage: saved.stage(today),
    ready_on: saved.details.ready_on(),
    winners: if saved.declaration is some(declared) {
      results.winners_of(db, declared.rows)
    } else {
      []
    },
  }
}

export query list(_user: User, db: State, now: Now) -> List<ShownSeason> {
  today = db.today(now)
  latest_first(db).map(((id, saved)) => ShownSeason(db, today, id, saved))
}

pub fn latest_first(db: State) -> List<(Text, SavedSeason)> {
  db.seasons.all().to_list().sorted_by(((_, it)) => -Int(it.details.first_day.day_number()))
}

// The season that a repair belongs to. `is_in_results` says that it was declared as secure.
pub data RepairSeason { id: Text, name: Text, is_in_results: Bool }

// There's one for each repair, which is none unless it passed in a season.
pub fn of_repairs(db: State, repairs: [ShownRepair]) -> List<RepairSeason?> {
  var found: List<RepairSeason?> = List.filled(repairs.size, none)
  for row in db.seasons.all() {
    season = row.read(it => it.details)  // This doesn't copy its results.
    for i, repair in repairs {
      if not repair.has_passed_in(season) { continue }
      is_in_results = row.read(it => it.declaration?.secure_repairs.has(repair.id()) == true)
      found[i] = RepairSeason { id: row.key(), name: season.name, is_in_results }
    }
  }

  found
}

// Returns its id.
export mutation add(_staff: Staff, edit db: State, edit tx: Tx, details: Season) -> Text {
  id = tx.new_id()
  if db.seasons.has(id) { panic("a new id is never in use") }
  season = with_free_name_and_days(db, id, details)
  db.seasons.put(id, SavedSeason { details: season })
  db.log_season(edit tx, id, season, :added)
  id
}

export mutation change(
  _staff: Staff,
  edit db: State,
  edit tx: Tx,
  id: Text,
  details: Edit<Season>,
) -> Season {
  saved = access.undeclared_season(db, id)
  season = with_free_name_and_days(db, id, details.over(saved))
  if season != saved {
    db.seasons.put(id, SavedSeason { details: season })
    db.log_season(edit tx, id, season, :changed)

    // For the proof that `State.rules` keeps the seasons apart.
    prove every (other_id, other) in db.seasons.entries() {
      other_id == id or not other.details.overlaps(season)
    }
  }

  season
}

// A season as it was when someone decided what to do with it.
pub data SeasonVersion { id: Text, details: Season }

export mutation remove(_staff: Staff, edit db: State, edit tx: Tx, seen: Seen<SeasonVersion>) {
  id = seen.value.id
  season = access.undeclared_season(db, id)
  seen.check_unchanged(SeasonVersion { id, details: season })
  db.seasons.remove(id)
  db.log_season(edit tx, id, season, :removed)
}

// Tidies its name, and refuses it if it shares that or a day with a season other than `id`.
fn with_free_name_and_days(db: State, id: Str, season: Season) -> Season {
  name = SeasonName.of(tidied(season.name))
    else fail calls.invalid("Enter a name of up to 40 characters.", field: "name")
  if another_has(db.seasons, it => it.name, name_key(name), id, own => name_key(own.details.name)) {
    fail calls.invalid("Another season already has that name.", field: "name")
  }

  if first_overlap(db, id, season) is some(other) {
    fail calls.invalid("That overlaps {other.name}, and seasons can't share a day.")
  }

  Season { ..season, name }
}

fn first_overlap(db: State, id: Str, season: Season) -> Season? {
  claim if result is some(other) { other.overlaps(season) }
  claim if result is none {
    every other_id: Text {
      if other_id != id and db.seasons.row(other_id) is some(other) {
        not other.details.overlaps(season)
      }
    }
  }

  (_, found) = try db.seasons.all()
    .to_list()
    .first_where(((other_id, other)) => other_id != id and other.details.overlaps(season))
  found.details
}
