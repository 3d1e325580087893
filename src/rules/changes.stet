// The ways in which the rules look at a change to the items.
import ../model/entry { Event }
import ../model/item { Item }
import ../model/repair { Repair }
import ../state { State }

// Tests each repair that has changed. It's none before it's added, and after it's removed.
pub fn all_repair_changes(before: State, after: State, rule: fn(Repair?, Repair?) -> Bool) -> Bool {
  after.items.all_changes(before.items, (_, old_item, new_item) => {
    every i in 0..max(repair_count(old_item), repair_count(new_item)) {
      repair_at(old_item, i) == repair_at(new_item, i)
        or rule(repair_at(old_item, i), repair_at(new_item, i))
    }
  })
}

// Tests each repair that has another repairer than before, along with its item's id.
pub fn all_moves(before: State, after: State, rule: fn(Text, Repair, Repair) -> Bool) -> Bool {
  after.items.all_changes(before.items, (id, old_item, new_item) => {
    every i in 0..repair_count(old_item) {
      match (repair_at(old_item, i), repair_at(new_item, i)) {
        (some(was), some(now)) => was.repairer_id == now.repairer_id or rule(id, was, now)
        else => true
      }
    }
  })
}

pub fn adds_entry(before: State, after: State, id: Text, event: Event) -> Bool {
  after.logbook.total_change(before.logbook, entry => {
    if entry.item_id == id and entry.event == event { 1 } else { 0 }
  }) == 1
}

pub fn repair_count(item: Item?) -> Size { item?.repairs.size else 0 }

pub fn repair_at(item: Item?, index: Int) -> Repair? { item?.repairs.get(index) }
