// The tests behind the rules on the items' logbook, and the daily limit that's counted from it.
import time { Date }
import server/saved_state { Tx }
import ../state { State }
import ./changes { adds_entry }

pub fn logs_each_change(before: State, after: State) -> Bool {
  after.items.all_changes(before.items, (id, _, _) => {
    after.logbook.total_change(before.logbook, entry => if entry.item_id == id { 1 } else { 0 }) > 0
  })
}

// An item keeps no trace of who did these, so it's only by the logbook that a move can tell. No
// repair but the latest ever changes.
pub fn logs_undoing_and_retagging(before: State, after: State) -> Bool {
  after.items.all_changes(before.items, (id, old_item, new_item) => {
    (some(first), some(second)) = (old_item, new_item) else return true
    (was, now) = (first.repairs.last(), second.repairs.get(first.repairs.size - 1))
    keeps_inspection = was?.inspection is none or now?.inspection is not none
    keeps_return = was?.comeback is none or now?.comeback is not none
    (keeps_inspection or adds_entry(before, after, id, :inspection_undone))
      and (keeps_return or adds_entry(before, after, id, :return_undone))
      and (first.details.tag == second.details.tag or adds_entry(before, after, id, :retagged))
  })
}

pub fn signs_and_dates_entries(before: State, after: State, tx: Tx, today: Date) -> Bool {
  after.logbook.all_changes(before.logbook, (_, _, new_entry) => {
    entry = new_entry else return true
    entry.author_id == tx.user_id and entry.date == today
  })
}

// Every change has an entry that's never removed, so the logbook is the count.
pub fn keeps_to_daily_limit(before: State, after: State) -> Bool {
  after.logbook.all_changes(before.logbook, (_, _, new_entry) => {
    entry = new_entry else return true
    not entry.event.is_counted()
      or after.logbook.count_by(it => it.counted, (entry.author_id, entry.date)) <= 500
  })
}
