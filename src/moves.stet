// Moving a repair that was logged under the wrong person to the one who did it.
import calls { Seen }
import server/backend { Tx, User }
import ../share/typed_text { name_key }
import ./access { Version }
import ./model/outcome { outcomes }
import ./model/repair { Repair }
import ./shown { Person }
import ./state { State }

// Everyone who has an account, including the invited and the disabled, in order of name.
export query people(user: User, db: State) -> List<Person> {
  access.require_checker(user)
  db.names.all_by(it => it.name).map(row => {
    Person { id: row.key(), name: distinct_name(db, row.key(), row.value()) }
  })
}

// Old accounts may share a name. They're numbered, so that typing it doesn't pick one by chance.
fn distinct_name(db: State, id: Text, name: Str) -> Text {
  namesakes = db.names.all_with_key(it => it.name, name_key(name)).keys()
  if namesakes.size == 1 { return name }
  "{name} ({(namesakes.find(id) else never) + 1} of {namesakes.size})"
}

// Points are worked out from the repairs, so they follow by themselves.
export mutation move(edit db: State, edit tx: Tx, seen: Seen<Version>, to_id: Text) {
  spec item_id = seen.value.item_id
  spec day = (old db).today(old tx.now)
  claim succeeds
    == (access.caller_may_decide(old db, old tx, seen, :move_repair)
      and access.may_receive(old db, item_id, to_id))
  claim if succeeds {
    (old db).latest_repair(item_id) is some(was)
      and db.latest_repair(item_id) == Repair { ..was, repairer_id: to_id }
  }

  // Nobody is left with a repair that they inspected.
  claim if succeeds { db.latest_repair(item_id)?.inspection?.checker_id != to_id }

  // No declared result changes, and nobody gains or loses a secure repair or any of its points.
  claim identical(db.seasons, (old db).seasons)
  claim if succeeds
      and (old db).items.row(item_id) is some(was)
      and db.items.row(item_id) is some(now) {
    (before, after) = (outcomes(was.repairs, day), outcomes(now.repairs, day))
    before.size == after.size and every i in 0..before.size {
      if before[i].status is :secure or after[i].status is :secure { before[i] == after[i] }
    }
  }

  (id, item) = access.seen_item_for(db, tx, seen, :move_repair)
  repair = item.latest() else never
  if access.receiving_refusal(db, id, repair, to_id) is some(reason) {
    fail calls.invalid(reason, field: "to_id")
  }

  moved = item.with_latest(Repair { ..repair, repairer_id: to_id })
  db.save_item(edit tx, id, moved, :moved(repair.repairer_id, to_id))
}
