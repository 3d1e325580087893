// Moving a repair that was logged under the wrong person to the one who did it.
import calls { Seen }
import server/backend { Tx, User }
import ./access { Version }
import ./model/repair { Repair }
import ./shown { Person }
import ./state { State, name_key }

// Everyone who has an account, including the invited and the disabled, in order of name.
export query people(user: User, db: State) -> List<Person> {
  access.require_checker(user)
  db.names.all_by(it => it.name).map(row => {
    Person { id: row.key(), name: distinct_name(db, row.key(), row.value()) }
  })
}

// Old accounts may share a name. They're numbered, so that typing it doesn't pick one by chance.
fn distinct_name(db: State, id: Text, name: Str) -> Text {
  namesakes = db.names.all_with_key(it => it.name, name_key(name)).keys()
  if namesakes.size == 1 { return name }
  "{name} ({(namesakes.find(id) else never) + 1} of {namesakes.size})"
}

// Points are worked out from the repairs, so they follow by themselves.
export mutation move(edit db: State, edit tx: Tx, seen: Seen<Version>, to_id: Text) {
  (id, item) = access.seen_item_for(db, tx, seen, :move_repair)
  repair = item.latest() else never
  if access.receiving_refusal(db, id, repair, to_id) is some(reason) {
    fail calls.invalid(reason, field: "to_id")
  }

  moved = item.with_latest(Repair { ..repair, repairer_id: to_id })
  db.save_item(edit tx, id, moved, :moved(repair.repairer_id, to_id))
}
