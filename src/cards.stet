// A repair as its item's own screen shows it. Lists leave the rest of this out, since it takes the
// item's whole logbook and every season to work out.
import time { Date }
import ../share/grades { Grade }
import ./account { name_of }
import ./logbook { Parties }
import ./seasons { RepairSeason }
import ./shown { ShownRepair }
import ./state { State }
import ./trails { Trail }

// `move` and `regrade` are the repair's latest.
pub data Card { repair: ShownRepair, move: Move?, regrade: Regrade?, season: RepairSeason? }

pub data Move { parties: Parties, author: Text, date: Date }

// Who last changed a repair's grade, and the grade that it had passed with.
pub data Regrade { passed_as: Grade, author: Text, date: Date }

// `repairs` are all of this item's.
pub fn of_item(db: State, id: Str, repairs: [ShownRepair]) -> List<Card> {
  claim result.map(card => card.repair) == repairs

  (its_trails, its_seasons) = (trails.of_item(db, id), seasons.of_repairs(db, repairs))
  List.filled_by(repairs.size, i => Card {
    repair: repairs[i],
    move: latest_move(db, its_trails[i]),
    regrade: latest_regrade(db, its_trails[i]),
    season: its_seasons[i],
  })
}

fn latest_move(db: State, trail: Trail) -> Move? {
  for entry in reverse trail.entries {
    :moved(from_id, to_id) = entry.event else continue
    (parties, author) = (Parties(db, from_id, to_id), name_of(db, entry.author_id))
    return Move { parties, author, date: entry.date }
  }

  none
}

fn latest_regrade(db: State, trail: Trail) -> Regrade? {
  entry = try trail.since_inspection().last_where(it => it.event is :regraded(_))
  passed_as = trail.passed_as() else panic("a regrade follows a pass")
  Regrade { passed_as, author: name_of(db, entry.author_id), date: entry.date }
}
