// The tests behind `State.rules`. Each compares the rows before a change with those after it. They
// don't call access.stet, so that a slip there can't get past them too.
import time { Date }
import server/saved_state { Tx }
import ../share/tags
import ../share/typed_text { name_key }
import ./model/entry { Event }
import ./model/item { Item }
import ./model/points
import ./model/repair { Repair }
import ./roles { Role }
import ./rulings
import ./state { State }

// Whose repair it is can also change by a move, which has rules of its own.
pub fn logs_only_own_work(before: State, after: State, tx: Tx) -> Bool {
  all_repair_changes(before, after, (was, now) => {
    is_same_work = was?.work == now?.work and was?.date == now?.date
    is_same_work or (is_absent_or_own(was, tx) and is_absent_or_own(now, tx))
  })
}

// A repair is only its repairer's to change until it's inspected.
fn is_absent_or_own(found: Repair?, tx: Tx) -> Bool {
  repair = found else return true
  repair.repairer_id == tx.user_id and repair.inspection is none
}

pub fn moves_only_open_repairs(before: State, after: State, tx: Tx, today: Date) -> Bool {
  all_moves(before, after, (_, was, _) => {
    tx.role >= Role.checker.rank() and was.status(today) is :waiting | :provisional
  })
}

// Otherwise a checker could judge a repair while it's someone else's, and then be given its points.
pub fn moves_nothing_to_its_judge(before: State, after: State) -> Bool {
  all_moves(before, after, (id, _, now) => {
    now.inspection?.checker_id != now.repairer_id
      and rulings.first_by(before, id, now.repairer_id) is none
  })
}

// Seasons are left alone too, since no change touches both a season and an item.
pub fn moves_change_nothing_else(before: State, after: State) -> Bool {
  all_moves(before, after, (id, was, now) => {
    is_only_item = after.items.all_changes(before.items, (changed_id, old_item, new_item) => {
      changed_id == id
        and old_item is some(first)
        and new_item is some(second)
        and second == Item { ..first, repairs: second.repairs, revision: second.revision }
        and second.repairs.size == first.repairs.size
    })

    now == Repair { ..was, repairer_id: now.repairer_id }
      and is_only_item
      and after.time_zone == before.time_zone
      and after.names.all_changes(before.names, (_, _, _) => false)
  })
}

pub fn logs_each_move(before: State, after: State) -> Bool {
  all_moves(before, after, (id, was, now) => {
    adds_entry(before, after, id, :moved(was.repairer_id, now.repairer_id))
  })
}

// The logbook saves ids. Whoever a repair is moved from was either given it by a move, or signed in
// to log it, and only someone who has never signed in can be removed.
pub fn keeps_names_in_moves(before: State, after: State) -> Bool {
  all_moves(before, after, (_, _, now) => after.names.has(now.repairer_id))
    and after.names.all_changes(before.names, (id, _, new_name) => {
      new_name is not none or after.logbook.count_by(it => it.moved_to, id) == 0
    })
}

// Repairs, points and wins are shown under an account's current name, so whoever renamed it could
// give them to someone else.
pub fn renames_only_own_points(before: State, after: State, tx: Tx) -> Bool {
  after.names.all_changes(before.names, (id, old_name, new_name) => {
    (some(was), some(now)) = (old_name, new_name) else return true
    id == tx.user_id
      or name_key(was) == name_key(now)
      or before.logbook.count_by(it => it.moved_to, id) == 0
  })
}

pub fn is_judged_by_another_checker(before: State, after: State, tx: Tx) -> Bool {
  all_repair_changes(before, after, (was, now) => {
    is_same_judgement = was?.inspection == now?.inspection and was?.comeback == now?.comeback
    is_own = was?.repairer_id == tx.user_id or now?.repairer_id == tx.user_id
    is_same_judgement or (tx.role >= Role.checker.rank() and not is_own)
  })
}

pub fn signs_and_dates_inspections(before: State, after: State, tx: Tx, today: Date) -> Bool {
  all_repair_changes(before, after, (was, now) => {
    inspection = now?.inspection else return true
    match was?.inspection {
      some(first) => inspection.checker_id == first.checker_id and inspection.date == first.date
      none => inspection.checker_id == tx.user_id and inspection.date == today
    }
  })
}

pub fn signs_and_dates_returns(before: State, after: State, tx: Tx, today: Date) -> Bool {
  all_repair_changes(before, after, (was, now) => {
    comeback = now?.comeback else return true
    if was?.comeback == comeback { return true }
    passed_on = now?.passed_on() else return false
    comeback.checker_id == tx.user_id and passed_on <= comeback.date <= today
  })
}

pub fn keeps_secure_grades(before: State, after: State, today: Date) -> Bool {
  all_repair_changes(before, after, (was, now) => {
    was?.status(today) != :secure or was?.inspection == now?.inspection
  })
}

// Passing a repair again on a later day would start its thirty days again.
pub fn undoes_inspections_that_day(before: State, after: State, today: Date) -> Bool {
  all_repair_changes(before, after, (was, now) => {
    first = was?.inspection else return true
    now?.inspection is not none or first.date == today
  })
}

// An inspection keeps its date, so a repair that became a pass later would skip some of its days.
pub fn only_regrades_provisional_points(before: State, after: State, today: Date) -> Bool {
  all_repair_changes(before, after, (was, now) => {
    first = was?.inspection else return true
    second = now?.inspection else return true
    is_regrade = second.verdict is :passed(_) and second.note == first.note
    second == first or (is_regrade and was?.status(today) == :provisional)
  })
}

// A repair's points also depend on the repairs before it, through the offer that it took.
pub fn keeps_secure_points(before: State, after: State, today: Date) -> Bool {
  after.items.all_changes(before.items, (_, old_item, new_item) => {
    every i in 0..repair_count(old_item) {
      repair_at(old_item, i)?.status(today) != :secure
        or points_at(old_item, i) == points_at(new_item, i)
    }
  })
}

// The other rules go by today's date, so whatever one day closes would reopen if it went back.
pub fn keeps_past_days_over(before: State, after: State, tx: Tx, today: Date) -> Bool {
  after.time_zone == before.time_zone or before.items.size() == 0 or after.today(tx.now) >= today
}

pub fn keeps_earlier_repairs(before: State, after: State) -> Bool {
  after.items.all_changes(before.items, (_, old_item, new_item) => {
    every i in 0..repair_count(old_item) - 1 { repair_at(old_item, i) == repair_at(new_item, i) }
  })
}

// People find an item by its tag, so the tag decides whose points a return cancels, and which chair
// has an offer.
pub fn keeps_points_with_their_tag(before: State, after: State, tx: Tx) -> Bool {
  after.items.all_changes(before.items, (_, old_item, new_item) => {
    was = old_item else return true
    is_judge = tx.role >= Role.checker.rank() and was.repairs.last()?.repairer_id != tx.user_id
    new_item?.details.tag == was.details.tag
      or is_judge
      or not was.repairs.any(repair => repair.has_passed())
  })
}

// A chair with two records could hold provisional points for two repairs.
pub fn gives_out_only_free_tags(before: State, after: State) -> Bool {
  after.items.all_new_values(
    before.items,
    item => item.details.tag,
    tag => {
      wanted = tags.key_of(tag)
      not wanted.is_empty() and after.items.count_by(it => it.tag, wanted) == 1
    },
  )
}

// A retired item takes no return, so retiring one that's in use would let its points ripen anyway.
pub fn retires_only_broken_items(before: State, after: State, tx: Tx) -> Bool {
  after.items.all_changes(before.items, (_, was, now) => {
    is_broken = now?.repairs.last()?.is_over() != false
    was?.retired_on == now?.retired_on
      or (tx.role >= Role.checker.rank() and (now?.retired_on is none or is_broken))
  })
}

pub fn logs_each_change(before: State, after: State) -> Bool {
  after.items.all_changes(before.items, (id, _, _) => {
    after.logbook.total_change(before.logbook, entry => if entry.item_id == id { 1 } else { 0 }) > 0
  })
}

// An item keeps no trace of who did these, so it's only by the logbook that a move can tell. No
// repair but the latest ever changes.
pub fn logs_undoing_and_retagging(before: State, after: State) -> Bool {
  after.items.all_changes(before.items, (id, old_item, new_item) => {
    (some(first), some(second)) = (old_item, new_item) else return true
    (was, now) = (first.repairs.last(), second.repairs.get(first.repairs.size - 1))
    keeps_inspection = was?.inspection is none or now?.inspection is not none
    keeps_return = was?.comeback is none or now?.comeback is not none
    (keeps_inspection or adds_entry(before, after, id, :inspection_undone))
      and (keeps_return or adds_entry(before, after, id, :return_undone))
      and (first.details.tag == second.details.tag or adds_entry(before, after, id, :retagged))
  })
}

pub fn signs_and_dates_entries(before: State, after: State, tx: Tx, today: Date) -> Bool {
  after.logbook.all_changes(before.logbook, (_, _, new_entry) => {
    entry = new_entry else return true
    entry.author_id == tx.user_id and entry.date == today
  })
}

// Every change has an entry that's never removed, so the logbook is the count.
pub fn keeps_to_daily_limit(before: State, after: State) -> Bool {
  after.logbook.all_changes(before.logbook, (_, _, new_entry) => {
    entry = new_entry else return true
    not entry.event.is_counted()
      or after.logbook.count_by(it => it.counted, (entry.author_id, entry.date)) <= 500
  })
}

// The revision is how a decision from an out-of-date screen is noticed.
pub fn revises_each_change(before: State, after: State) -> Bool {
  after.items.all_changes(before.items, (_, was, now) => was?.revision != now?.revision)
}

// Tests each repair that has changed. It's none before it's added, and after it's removed.
fn all_repair_changes(before: State, after: State, rule: fn(Repair?, Repair?) -> Bool) -> Bool {
  after.items.all_changes(before.items, (_, old_item, new_item) => {
    every i in 0..max(repair_count(old_item), repair_count(new_item)) {
      repair_at(old_item, i) == repair_at(new_item, i)
        or rule(repair_at(old_item, i), repair_at(new_item, i))
    }
  })
}

// Tests each repair that has another repairer than before, along with its item's id.
fn all_moves(before: State, after: State, rule: fn(Text, Repair, Repair) -> Bool) -> Bool {
  after.items.all_changes(before.items, (id, old_item, new_item) => {
    every i in 0..repair_count(old_item) {
      match (repair_at(old_item, i), repair_at(new_item, i)) {
        (some(was), some(now)) => was.repairer_id == now.repairer_id or rule(id, was, now)
        else => true
      }
    }
  })
}

fn adds_entry(before: State, after: State, id: Text, event: Event) -> Bool {
  after.logbook.total_change(before.logbook, entry => {
    if entry.item_id == id and entry.event == event { 1 } else { 0 }
  }) == 1
}

fn repair_count(item: Item?) -> Size { item?.repairs.size else 0 }
fn repair_at(item: Item?, index: Int) -> Repair? { item?.repairs.get(index) }

fn points_at(item: Item?, index: Int) -> Int? {
  points.ledger(try item?.repairs).awards.get(index)?.total()
}
