// Logging a repair, and changing one's mind before it's inspected.
import calls { Edit, Seen }
import server/backend { Tx }
import ./access { Version }
import ./equipment
import ./model/item { Details, Item }
import ./model/repair { Fault, Repair, Work }
import ./state { State }

export mutation log(edit db: State, edit tx: Tx, id: Text, work: Work) {
  spec is_under_limit = (old db).changes_made(old tx.user_id, (old db).today(old tx.now)) < 500
  claim succeeds == (access.caller_may(old db, old tx, id, :log_repair) and is_under_limit)
  claim if succeeds {
    db.latest_repair(id) == Repair { repairer_id: tx.user_id, date: db.today(tx.now), work }
  }

  add_repair(edit db, edit tx, id, work)
}

// For an item that isn't in the register yet. Returns its id.
export mutation log_for_new_item(
  edit db: State,
  edit tx: Tx,
  details: Details,
  fault: Fault,
  work: Work,
) -> Text {
  id = equipment.add_item(edit db, edit tx, details, fault)
  add_repair(edit db, edit tx, id, work)
  id
}

fn add_repair(edit db: State, edit tx: Tx, id: Str, work: Work) {
  var item = access.item_for(db, tx, id, :log_repair)
  item.repairs.push(Repair { repairer_id: tx.user_id, date: db.today(tx.now), work })
  db.save_item(edit tx, id, item, :logged)
}

export mutation reword(edit db: State, edit tx: Tx, id: Text, change: Edit<Work>) -> Work {
  item = access.item_for(db, tx, id, :amend_repair)
  repair = item.latest() else never
  work = change.over(repair.work)
  if work != repair.work {
    db.save_item(edit tx, id, item.with_latest(Repair { ..repair, work }), :reworded)
  }

  work
}

export mutation withdraw(edit db: State, edit tx: Tx, seen: Seen<Version>) {
  (id, item) = access.seen_item_for(db, tx, seen, :amend_repair)
  earlier = item.repairs[..item.repairs.size - 1]
  db.save_item(edit tx, id, Item { ..item, repairs: earlier }, :withdrawn)
}
