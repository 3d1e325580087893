// Recording that a repaired item has come back.
import calls { Seen }
import time { Date }
import server/backend { Tx, User }
import ../share/stages { Stage }
import ./access { Version }
import ./equipment { ListedItem }
import ./model/points
import ./model/repair { Fault, Repair, Return }
import ./state { State }

// The items that could come back.
export query in_use(user: User, db: State) -> List<ListedItem> {
  access.require_checker(user)
  db.items
    .all_with_key(it => it.stage, Stage.in_use.name)
    .map(row => ListedItem(row.key(), row.value()))
}

// `date` is the day that the item came back, which may be some time before a checker records it.
export mutation record(edit db: State, edit tx: Tx, seen: Seen<Version>, date: Date, fault: Fault) {
  spec passed_on = (old db).latest_repair(seen.value.item_id)?.passed_on()
  spec is_fair_date = passed_on is some(first) and first <= date <= (old db).today(old tx.now)
  claim succeeds
    == (access.caller_may_decide(old db, old tx, seen, :record_return) and is_fair_date)
  claim if succeeds {
    db.latest_repair(seen.value.item_id)?.comeback == Return { checker_id: tx.user_id, date, fault }
  }

  (id, item) = access.seen_item_for(db, tx, seen, :record_return)
  repair = item.latest() else never
  if date > db.today(tx.now) {
    fail calls.invalid("A return can't be dated in the future.", field: "date")
  }

  if date < (repair.passed_on() else never) {
    fail calls.invalid(
      "A return can't be dated before the repair passed inspection.",
      field: "date",
    )
  }

  comeback = Return { checker_id: tx.user_id, date, fault }
  returned = item.with_latest(Repair { ..repair, comeback })

  // For the proof that `State.rules` keeps secure points: no repair's worth depends on its return.
  prove every i in 0..item.repairs.size {
    (was, now) = (item.repairs, returned.repairs)
    now[i].has_passed() == was[i].has_passed()
      and points.added_points(now[i], now[..i]) == points.added_points(was[i], was[..i])
      and points.offer_after(now[..i]) == points.offer_after(was[..i])
  }

  db.save_item(edit tx, id, returned, :returned(date))
}

export mutation undo(edit db: State, edit tx: Tx, seen: Seen<Version>) {
  (id, item) = access.seen_item_for(db, tx, seen, :undo_return)
  repair = Repair { ..(item.latest() else never), comeback: none }
  db.save_item(edit tx, id, item.with_latest(repair), :return_undone)
}
