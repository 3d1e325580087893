// Reading the logbook, which `State.save_item` writes.
import time { Date }
import server/backend { User }
import ../share/grades { Grade }
import ./account { name_of }
import ./model/entry { Event }
import ./state { State }

pub data ShownEntry { key id: Text, author: Text, date: Date, event: Event }

// The newest entry comes first.
export query of_item(_user: User, db: State, id: Text) -> List<ShownEntry> {
  db.logbook.all_with_key(it => it.item, id).reversed().map(row => {
    entry = row.value()
    ShownEntry {
      id: row.key(),
      author: name_of(db, entry.author_id),
      date: entry.date,
      event: entry.event,
    }
  })
}

// Who last changed a repair's grade, and the grade that it had passed with.
pub data Regrade { repair_number: Int, passed_as: Grade, author: Text, date: Date }

// A repair only saves its current grade, so this retraces the item's logbook.
pub fn latest_regrades(db: State, id: Str) -> List<Regrade> {
  // Both are by repair number, since undoing can make an earlier repair the latest again.
  var passes = Map<Int, Grade>(), regrades = Map<Int, Regrade>()
  var repair_number = 0
  for row in db.logbook.all_with_key(it => it.item, id) {
    entry = row.value()
    match entry.event {
      :logged => repair_number += 1
      :withdrawn => repair_number -= 1
      :inspected(:passed(grade)) => passes[repair_number] = grade
      :inspection_undone => _ = regrades.swap_remove(repair_number)
      :regraded(_) => {
        passed_as = passes.get(repair_number) else panic("a regrade follows a pass")
        author = name_of(db, entry.author_id)
        regrades[repair_number] = Regrade { repair_number, passed_as, author, date: entry.date }
      }
      else => {}
    }
  }

  regrades.values()
}
