// The tests behind the rules on moving a repair to another person.
import time { Date }
import server/saved_state { Tx }
import ../model/item { Item }
import ../model/repair { Repair }
import ../roles { Role }
import ../rulings
import ../state { State }
import ./changes { adds_entry, all_moves }

pub fn moves_only_open_repairs(before: State, after: State, tx: Tx, today: Date) -> Bool {
  all_moves(before, after, (_, was, _) => {
    tx.role >= Role.checker.rank() and was.status(today) is :waiting | :provisional
  })
}

// Otherwise a checker could judge a repair while it's someone else's, and then be given its points.
pub fn moves_nothing_to_its_judge(before: State, after: State) -> Bool {
  all_moves(before, after, (id, _, now) => {
    now.inspection?.checker_id != now.repairer_id
      and rulings.first_by(before, id, now.repairer_id) is none
  })
}

// Seasons are left alone too, since no change touches both a season and an item.
pub fn moves_change_nothing_else(before: State, after: State) -> Bool {
  all_moves(before, after, (id, was, now) => {
    is_only_item = after.items.all_changes(before.items, (changed_id, old_item, new_item) => {
      changed_id == id
        and old_item is some(first)
        and new_item is some(second)
        and second == Item { ..first, repairs: second.repairs, revision: second.revision }
        and second.repairs.size == first.repairs.size
    })

    now == Repair { ..was, repairer_id: now.repairer_id }
      and is_only_item
      and after.time_zone == before.time_zone
      and after.names.all_changes(before.names, (_, _, _) => false)
  })
}

pub fn logs_each_move(before: State, after: State) -> Bool {
  all_moves(before, after, (id, was, now) => {
    adds_entry(before, after, id, :moved(was.repairer_id, now.repairer_id))
  })
}

// The logbook saves ids. Whoever a repair is moved from was either given it by a move, or signed in
// to log it, and only someone who has never signed in can be removed.
pub fn keeps_names_in_moves(before: State, after: State) -> Bool {
  all_moves(before, after, (_, _, now) => after.names.has(now.repairer_id))
    and after.names.all_changes(before.names, (id, _, new_name) => {
      new_name is not none or after.logbook.count_by(it => it.moved_to, id) == 0
    })
}
