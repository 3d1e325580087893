// The tests behind the rules on repairs, their inspections and their returns.
import time { Date }
import server/saved_state { Tx }
import ../model/item { Item }
import ../model/points
import ../model/repair { Repair }
import ../roles { Role }
import ../state { State }
import ./changes { all_repair_changes, repair_at, repair_count }

// Whose repair it is can also change by a move, which has rules of its own.
pub fn logs_only_own_work(before: State, after: State, tx: Tx) -> Bool {
  all_repair_changes(before, after, (was, now) => {
    is_same_work = was?.work == now?.work and was?.date == now?.date
    is_same_work or (is_absent_or_own(was, tx) and is_absent_or_own(now, tx))
  })
}

// A repair is only its repairer's to change until it's inspected.
fn is_absent_or_own(found: Repair?, tx: Tx) -> Bool {
  repair = found else return true
  repair.repairer_id == tx.user_id and repair.inspection is none
}

pub fn is_judged_by_another_checker(before: State, after: State, tx: Tx) -> Bool {
  all_repair_changes(before, after, (was, now) => {
    is_same_judgement = was?.inspection == now?.inspection and was?.comeback == now?.comeback
    is_own = was?.repairer_id == tx.user_id or now?.repairer_id == tx.user_id
    is_same_judgement or (tx.role >= Role.checker.rank() and not is_own)
  })
}

pub fn signs_and_dates_inspections(before: State, after: State, tx: Tx, today: Date) -> Bool {
  all_repair_changes(before, after, (was, now) => {
    inspection = now?.inspection else return true
    match was?.inspection {
      some(first) => inspection.checker_id == first.checker_id and inspection.date == first.date
      none => inspection.checker_id == tx.user_id and inspection.date == today
    }
  })
}

pub fn signs_and_dates_returns(before: State, after: State, tx: Tx, today: Date) -> Bool {
  all_repair_changes(before, after, (was, now) => {
    comeback = now?.comeback else return true
    if was?.comeback == comeback { return true }
    passed_on = now?.passed_on() else return false
    comeback.checker_id == tx.user_id and passed_on <= comeback.date <= today
  })
}

pub fn keeps_secure_grades(before: State, after: State, today: Date) -> Bool {
  all_repair_changes(before, after, (was, now) => {
    was?.status(today) != :secure or was?.inspection == now?.inspection
  })
}

// A repair's points also depend on the repairs before it, through the offer that it took.
pub fn keeps_secure_points(before: State, after: State, today: Date) -> Bool {
  after.items.all_changes(before.items, (_, old_item, new_item) => {
    every i in 0..repair_count(old_item) {
      repair_at(old_item, i)?.status(today) != :secure
        or points_at(old_item, i) == points_at(new_item, i)
    }
  })
}

fn points_at(item: Item?, index: Int) -> Int? {
  points.ledger(try item?.repairs).awards.get(index)?.total()
}

pub fn keeps_earlier_repairs(before: State, after: State) -> Bool {
  after.items.all_changes(before.items, (_, old_item, new_item) => {
    every i in 0..repair_count(old_item) - 1 { repair_at(old_item, i) == repair_at(new_item, i) }
  })
}

// Passing a repair again on a later day would start its thirty days again.
pub fn undoes_inspections_that_day(before: State, after: State, today: Date) -> Bool {
  all_repair_changes(before, after, (was, now) => {
    first = was?.inspection else return true
    now?.inspection is not none or first.date == today
  })
}

// An inspection keeps its date, so a repair that became a pass later would skip some of its days.
pub fn only_regrades_provisional_points(before: State, after: State, today: Date) -> Bool {
  all_repair_changes(before, after, (was, now) => {
    first = was?.inspection else return true
    second = now?.inspection else return true
    is_regrade = second.verdict is :passed(_) and second.note == first.note
    second == first or (is_regrade and was?.status(today) == :provisional)
  })
}
