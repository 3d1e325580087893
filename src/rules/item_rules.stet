// The tests behind the rules on an item's tag, its retirement and its revision.
import server/saved_state { Tx }
import ../../share/tags
import ../roles { Role }
import ../state { State }

// People find an item by its tag, so the tag decides whose points a return cancels, and which chair
// has an offer.
pub fn keeps_points_with_their_tag(before: State, after: State, tx: Tx) -> Bool {
  after.items.all_changes(before.items, (_, old_item, new_item) => {
    was = old_item else return true
    is_judge = tx.role >= Role.checker.rank() and was.repairs.last()?.repairer_id != tx.user_id
    new_item?.details.tag == was.details.tag
      or is_judge
      or not was.repairs.any(repair => repair.has_passed())
  })
}

// A chair with two records could hold provisional points for two repairs.
pub fn gives_out_only_free_tags(before: State, after: State) -> Bool {
  after.items.all_new_values(
    before.items,
    item => item.details.tag,
    tag => {
      wanted = tags.key_of(tag)
      not wanted.is_empty() and after.items.count_by(it => it.tag, wanted) == 1
    },
  )
}

// A retired item takes no return, so retiring one that's in use would let its points ripen anyway.
pub fn retires_only_broken_items(before: State, after: State, tx: Tx) -> Bool {
  after.items.all_changes(before.items, (_, was, now) => {
    is_broken = now?.repairs.last()?.is_over() != false
    was?.retired_on == now?.retired_on
      or (tx.role >= Role.checker.rank() and (now?.retired_on is none or is_broken))
  })
}

// The revision is how a decision from an out-of-date screen is noticed.
pub fn revises_each_change(before: State, after: State) -> Bool {
  after.items.all_changes(before.items, (_, was, now) => was?.revision != now?.revision)
}
