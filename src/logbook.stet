// Reading the logbook, which `State.save_item` writes.
import time { Date }
import server/backend { User }
import ../share/grades { Grade }
import ./account { name_of }
import ./model/entry { Event }
import ./state { State }

// The current names of the two people in a move.
pub data Parties { from: Text, to: Text }

fn Parties.new(db: State, from_id: Str, to_id: Str) -> Parties {
  Parties { from: name_of(db, from_id), to: name_of(db, to_id) }
}

// Only a move has `parties`.
pub data ShownEntry { key id: Text, author: Text, date: Date, event: Event, parties: Parties? }

// The newest entry comes first.
export query of_item(_user: User, db: State, id: Text) -> List<ShownEntry> {
  db.logbook.all_with_key(it => it.item, id).reversed().map(row => {
    entry = row.value()
    ShownEntry {
      id: row.key(),
      author: name_of(db, entry.author_id),
      date: entry.date,
      event: entry.event,
      parties: if entry.event is :moved(from_id, to_id) {
        Parties(db, from_id, to_id)
      } else {
        none
      },
    }
  })
}

// Who last changed a repair's grade, and the grade that it had passed with.
pub data Regrade { repair_number: Int, passed_as: Grade, author: Text, date: Date }

pub data Move { repair_number: Int, parties: Parties, author: Text, date: Date }

// What an item's logbook says of its repairs, and they don't save themselves.
pub data History {
  regrades: List<Regrade>,   // each repair's latest
  moves: List<Move>,         // each repair's latest
  regrader_ids: List<Text>,  // all who have regraded the latest repair since it passed
}

// A repair only saves its current grade and repairer, so this retraces the item's logbook.
pub fn history_of(db: State, id: Str) -> History {
  // These are by repair number, since undoing can make an earlier repair the latest again.
  var passes = Map<Int, Grade>(), regrades = Map<Int, Regrade>()
  var moves = Map<Int, Move>(), regrader_ids = Map<Int, List<Text>>()
  var repair_number = 0
  for row in db.logbook.all_with_key(it => it.item, id) {
    entry = row.value()
    match entry.event {
      :logged => repair_number += 1
      :withdrawn => {
        _ = moves.swap_remove(repair_number)
        repair_number -= 1
      }
      :moved(from_id, to_id) => {
        (parties, author) = (Parties(db, from_id, to_id), name_of(db, entry.author_id))
        moves[repair_number] = Move { repair_number, parties, author, date: entry.date }
      }
      :inspected(:passed(grade)) => passes[repair_number] = grade
      :inspection_undone => {
        _ = regrades.swap_remove(repair_number)
        _ = regrader_ids.swap_remove(repair_number)
      }
      :regraded(_) => {
        passed_as = passes.get(repair_number) else panic("a regrade follows a pass")
        author = name_of(db, entry.author_id)
        regrades[repair_number] = Regrade { repair_number, passed_as, author, date: entry.date }
        regrader_ids.get_or_insert(repair_number, []).push(entry.author_id)
      }
      else => {}
    }
  }

  History {
    regrades: regrades.values(),
    moves: moves.values(),
    regrader_ids: regrader_ids.get(repair_number) else [],
  }
}

pub fn has_regraded_latest(db: State, id: Str, checker_id: Str) -> Bool {
  history_of(db, id).regrader_ids.any(it => it == checker_id)
}
