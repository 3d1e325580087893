// What a checker does with a repair that has been logged.
import calls { Seen }
import server/backend { Now, Tx, User }
import ../share/grades { Grade }
import ./access { Version }
import ./equipment
import ./model/repair { Inspection, Remark, Repair, Verdict }
import ./shown { ShownItem, ShownRepair }
import ./state { State }

export query queue(user: User, db: State, now: Now) -> List<ShownItem<ShownRepair>> {
  access.require_checker(user)
  equipment.in_stage(user, db, now, :awaiting_inspection)
}

export mutation pass(edit db: State, edit tx: Tx, seen: Seen<Version>, grade: Grade, note: Remark) {
  claim succeeds == access.caller_may_decide(old db, old tx, seen, :inspect)
  claim if succeeds {
    inspection_of(db, seen) is some(it) and it.verdict == :passed(grade) and it.note == note
  }

  inspect(edit db, edit tx, seen, :passed(grade), note)
}

export mutation send_back(edit db: State, edit tx: Tx, seen: Seen<Version>, note: Remark) {
  claim succeeds
    == (access.caller_may_decide(old db, old tx, seen, :inspect) and not note.is_blank())
  claim if succeeds {
    inspection_of(db, seen) is some(it) and it.verdict == :sent_back and it.note == note
  }

  inspect(edit db, edit tx, seen, :sent_back, note)
}

fn inspect(edit db: State, edit tx: Tx, seen: Seen<Version>, verdict: Verdict, note: Remark) {
  (id, item) = access.seen_item_for(db, tx, seen, :inspect)
  if verdict is :sent_back and note.is_blank() {
    fail calls.invalid("Say what still needs doing.", field: "note")
  }

  repair = item.latest() else never
  inspection = Inspection { checker_id: tx.user_id, date: db.today(tx.now), verdict, note }
  db.save_item(edit tx, id, item.with_latest(Repair { ..repair, inspection }), :inspected(verdict))
}

// The inspection keeps its date, so the repair is safe no later than it would have been.
export mutation regrade(edit db: State, edit tx: Tx, seen: Seen<Version>, grade: Grade) {
  claim succeeds == access.caller_may_decide(old db, old tx, seen, :regrade)
  claim if succeeds { inspection_of(db, seen)?.verdict == :passed(grade) }

  (id, item) = access.seen_item_for(db, tx, seen, :regrade)
  repair = item.latest() else never
  if repair.grade() == grade { return }
  inspection = Inspection { ..(repair.inspection else never), verdict: :passed(grade) }
  db.save_item(edit tx, id, item.with_latest(Repair { ..repair, inspection }), :regraded(grade))
}

export mutation undo(edit db: State, edit tx: Tx, seen: Seen<Version>) {
  (id, item) = access.seen_item_for(db, tx, seen, :undo_inspection)
  repair = Repair { ..(item.latest() else never), inspection: none }
  db.save_item(edit tx, id, item.with_latest(repair), :inspection_undone)
}

spec fn inspection_of(db: State, seen: Seen<Version>) -> Inspection? {
  db.latest_repair(seen.value.item_id)?.inspection
}
