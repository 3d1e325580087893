// Reading the logbook, which `State.save_item` writes.
import time { Date }
import server/backend { User }
import ../share/grades { Grade }
import ./account { name_of }
import ./model/entry { Event }
import ./state { State }
import ./trails { Trail }

// The current names of the two people in a move.
pub data Parties { from: Text, to: Text }

fn Parties.new(db: State, from_id: Str, to_id: Str) -> Parties {
  Parties { from: name_of(db, from_id), to: name_of(db, to_id) }
}

// Only a move has `parties`.
pub data ShownEntry { key id: Text, author: Text, date: Date, event: Event, parties: Parties? }

// The newest entry comes first.
export query of_item(_user: User, db: State, id: Text) -> List<ShownEntry> {
  db.logbook.all_with_key(it => it.item, id).reversed().map(row => {
    entry = row.value()
    ShownEntry {
      id: row.key(),
      author: name_of(db, entry.author_id),
      date: entry.date,
      event: entry.event,
      parties: if entry.event is :moved(from_id, to_id) {
        Parties(db, from_id, to_id)
      } else {
        none
      },
    }
  })
}

// Who last changed a repair's grade, and the grade that it had passed with.
pub data Regrade { repair_number: Int, passed_as: Grade, author: Text, date: Date }

pub data Move { repair_number: Int, parties: Parties, author: Text, date: Date }

pub fn latest_regrade(db: State, repair_number: Int, trail: Trail) -> Regrade? {
  entry = try trail.since_inspection().last_where(it => it.event is :regraded(_))
  passed_as = trail.passed_as() else panic("a regrade follows a pass")
  Regrade { repair_number, passed_as, author: name_of(db, entry.author_id), date: entry.date }
}

pub fn latest_move(db: State, repair_number: Int, trail: Trail) -> Move? {
  for _, entry in reverse trail.entries {
    :moved(from_id, to_id) = entry.event else continue
    (parties, author) = (Parties(db, from_id, to_id), name_of(db, entry.author_id))
    return Move { repair_number, parties, author, date: entry.date }
  }

  none
}
