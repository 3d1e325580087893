// Reading the logbook, which `State.save_item` writes.
import time { Date }
import server/backend { User }
import ./account { name_of }
import ./model/entry { Event }
import ./state { State }

pub data ShownEntry { key id: Text, author: Text, date: Date, event: Event }

// The newest entry comes first.
export query of_item(_user: User, db: State, id: Text) -> List<ShownEntry> {
  db.logbook.all_with_key(it => it.item, id).reversed().map(row => {
    entry = row.value()
    ShownEntry {
      id: row.key(),
      author: name_of(db, entry.author_id),
      date: entry.date,
      event: entry.event,
    }
  })
}
