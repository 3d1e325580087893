// Moving a repair that was logged under the wrong person to the one who did it.
import calls { Seen }
import server/backend { Tx }
import ./access { Version }
import ./model/repair { Repair }
import ./state { State }

// Points are worked out from the repairs, so they follow by themselves.
export mutation move(edit db: State, edit tx: Tx, seen: Seen<Version>, to_id: Text) {
  (id, item) = access.seen_item_for(db, tx, seen, :move_repair)
  repair = item.latest() else never
  if access.receiving_refusal(db, id, repair, to_id) is some(reason) {
    fail calls.invalid(reason, field: "to_id")
  }

  moved = item.with_latest(Repair { ..repair, repairer_id: to_id })
  db.save_item(edit tx, id, moved, :moved(repair.repairer_id, to_id))
}
