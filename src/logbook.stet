// Reading the logbook, which `State.save_item` writes.
import time { Date }
import server/backend { User }
import ./account { name_of }
import ./model/entry { Event }
import ./state { State }

// The current names of the two people in a move.
pub data Parties { from: Text, to: Text }

pub fn Parties.new(db: State, from_id: Str, to_id: Str) -> Parties {
  Parties { from: name_of(db, from_id), to: name_of(db, to_id) }
}

// Only a move has `parties`.
pub data ShownEntry { key id: Text, author: Text, date: Date, event: Event, parties: Parties? }

// The newest entry comes first.
export query of_item(_user: User, db: State, id: Text) -> List<ShownEntry> {
  db.logbook.all_with_key(it => it.item, id).reversed().map(row => {
    entry = row.value()
    ShownEntry {
      id: row.key(),
      author: name_of(db, entry.author_id),
      date: entry.date,
      event: entry.event,
      parties: if entry.event is :moved(from_id, to_id) {
        Parties(db, from_id, to_id)
      } else {
        none
      },
    }
  })
}
