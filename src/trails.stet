// Which of an item's logbook entries are about which of its repairs. A repair only saves how it
// stands now, so this is the one record of who did what to it on the way.
import ../share/grades { Grade }
import ./model/entry { Entry }
import ./state { State }

// The entries that were made while one repair was its item's latest, oldest first. `key` is the id
// of the one that logged it. Its number wouldn't tell it from all other repairs, since that's used
// again if it's withdrawn.
pub data Trail { key: Text, entries: List<Entry> }

// There's one for each of the item's repairs, in the same order.
pub fn of_item(db: State, id: Str) -> List<Trail> { retrace(db, id, only_latest: false) }

pub fn latest(db: State, id: Str) -> Trail? {
  var found = retrace(db, id, only_latest: true)
  found.pop()
}

// This goes backwards, so that a list of items needn't read the whole logbook of each.
fn retrace(db: State, id: Str, only_latest: Bool) -> List<Trail> {
  var trails = List<Trail>(), entries = List<Entry>()

  // While this is above 0, the entries are about a repair that has since been withdrawn.
  var withdrawn_count = 0
  for row in db.logbook.all_with_key(it => it.item, id).reversed() {
    entry = row.value()
    match entry.event {
      :withdrawn => withdrawn_count += 1
      :logged if withdrawn_count > 0 => withdrawn_count -= 1
      :logged => {
        entries.reverse()
        trails.push(Trail { key: row.key(), entries: replace(edit entries, []) })
        if only_latest { break }
      }
      else => if withdrawn_count == 0 { entries.push(entry) }
    }
  }

  trails.reverse()
  trails
}

// The entries from the inspection that stands onward. There are none if the repair is waiting.
pub fn Trail.since_inspection(self) -> [Entry] {
  at = @entries.find_last_where(it => it.event is :inspected(_) | :inspection_undone)
    else return @entries[..0]
  if @entries[at].event is :inspected(_) { @entries[at..] } else { @entries[..0] }
}

// The grade that it passed with, before any regrade.
pub fn Trail.passed_as(self) -> Grade? {
  if @since_inspection().first()?.event is some(:inspected(:passed(grade))) { grade } else { none }
}
