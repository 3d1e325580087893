// Reading the logbook, which `State.save_item` writes.
import time { Date }
import server/backend { User }
import ../share/grades { Grade }
import ./account { name_of }
import ./model/entry { Event }
import ./state { State }

// The current names of the two people in a move.
pub data Parties { from: Text, to: Text }

fn Parties.new(db: State, from_id: Str, to_id: Str) -> Parties {
  Parties { from: name_of(db, from_id), to: name_of(db, to_id) }
}

// Only a move has `parties`.
pub data ShownEntry { key id: Text, author: Text, date: Date, event: Event, parties: Parties? }

// The newest entry comes first.
export query of_item(_user: User, db: State, id: Text) -> List<ShownEntry> {
  db.logbook.all_with_key(it => it.item, id).reversed().map(row => {
    entry = row.value()
    ShownEntry {
      id: row.key(),
      author: name_of(db, entry.author_id),
      date: entry.date,
      event: entry.event,
      parties: if entry.event is :moved(from_id, to_id) {
        Parties(db, from_id, to_id)
      } else {
        none
      },
    }
  })
}

// The id of the entry that logged the item's latest repair. Its number wouldn't tell it from all
// others, since that's used again if it's withdrawn.
pub fn latest_repair_key(db: State, id: Str) -> Text? {
  var withdrawn_count = 0
  for row in db.logbook.all_with_key(it => it.item, id).reversed() {
    match row.value().event {
      :withdrawn => withdrawn_count += 1
      :logged if withdrawn_count == 0 => return row.key()
      :logged => withdrawn_count -= 1
      else => {}
    }
  }

  none
}

// Who last changed a repair's grade, and the grade that it had passed with.
pub data Regrade { repair_number: Int, passed_as: Grade, author: Text, date: Date }

pub data Move { repair_number: Int, parties: Parties, author: Text, date: Date }

// Something that a checker may not do to their own repair. So once they've done it to someone
// else's, that one isn't moved to them. A regrade stops counting if its inspection is undone.
pub type Ruling = regraded | undid_inspection | undid_return | changed_tag

// What an item's logbook says of its repairs, and they don't save themselves.
pub data History {
  regrades: List<Regrade>,        // each repair's latest
  moves: List<Move>,              // each repair's latest
  rulings: List<(Text, Ruling)>,  // those on the latest repair, after their checkers' ids
}

// A repair only saves how it stands now, so this retraces the item's logbook.
pub fn history_of(db: State, id: Str) -> History {
  // These are by repair number, since undoing can make an earlier repair the latest again.
  var passes = Map<Int, Grade>(), inspector_ids = Map<Int, Text>(), regrades = Map<Int, Regrade>()
  var moves = Map<Int, Move>(), rulings = Map<Int, List<(Text, Ruling)>>()
  var repair_number = 0
  for row in db.logbook.all_with_key(it => it.item, id) {
    entry = row.value()
    match entry.event {
      :logged => repair_number += 1
      :withdrawn => {
        _ = moves.swap_remove(repair_number)
        _ = rulings.swap_remove(repair_number)
        repair_number -= 1
      }
      :moved(from_id, to_id) => {
        (parties, author) = (Parties(db, from_id, to_id), name_of(db, entry.author_id))
        moves[repair_number] = Move { repair_number, parties, author, date: entry.date }
      }
      :inspected(verdict) => {
        inspector_ids[repair_number] = entry.author_id
        if verdict is :passed(grade) { passes[repair_number] = grade }
      }
      :inspection_undone => {
        _ = passes.swap_remove(repair_number)
        _ = regrades.swap_remove(repair_number)
        edit made = rulings.get_or_insert(repair_number, [])
        made.retain(((_, ruling)) => ruling is not :regraded)
        if inspector_ids.get(repair_number) != entry.author_id {
          made.push((entry.author_id, :undid_inspection))
        }
      }
      :regraded(_) => {
        passed_as = passes.get(repair_number) else panic("a regrade follows a pass")
        author = name_of(db, entry.author_id)
        regrades[repair_number] = Regrade { repair_number, passed_as, author, date: entry.date }
        rulings.get_or_insert(repair_number, []).push((entry.author_id, :regraded))
      }
      :return_undone =>
        rulings.get_or_insert(repair_number, []).push((entry.author_id, :undid_return))
      :retagged if not passes.is_empty() =>
        rulings.get_or_insert(repair_number, []).push((entry.author_id, :changed_tag))
      else => {}
    }
  }

  History {
    regrades: regrades.values(),
    moves: moves.values(),
    rulings: rulings.get(repair_number) else [],
  }
}

// The first that this person has made on the item's latest repair, if any.
pub fn ruling_by(db: State, id: Str, checker_id: Str) -> Ruling? {
  history_of(db, id).rulings.first_where(((author_id, _)) => author_id == checker_id)?.1
}
