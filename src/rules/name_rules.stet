// The tests behind the rules on people's names.
import server/saved_state { Tx }
import ../../share/typed_text { name_key }
import ../state { State }

// A recipient is someone who has had a repair moved to them. Repairs, points and wins are shown
// under an account's current name, so anyone else who renamed it could give them away.
pub fn protects_recipients_from_renaming(before: State, after: State, tx: Tx) -> Bool {
  after.names.all_changes(before.names, (id, old_name, new_name) => {
    (some(was), some(now)) = (old_name, new_name) else return true
    id == tx.user_id
      or name_key(was) == name_key(now)
      or before.logbook.count_by(it => it.moved_to, id) == 0
  })
}
