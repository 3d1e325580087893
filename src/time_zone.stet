// The workshop's time zone, which decides when the thirtieth day ends.
import calls { Edit }
import time { Date }
import tzdata
import server/backend { Staff, Tx, User }
import ../share/ripening { is_within_term }
import ./state { State }

export query current(_user: User, db: State) -> Text { db.time_zone }
export query choices(_staff: Staff) -> List<Text> { tzdata.names() }

export mutation change(_staff: Staff, edit db: State, edit tx: Tx, zone: Edit<Text>) -> Text {
  name = zone.over(db.time_zone)
  if tzdata.load(name) is none { fail calls.invalid("That isn't a time zone.") }
  old_date = db.today(tx.now)
  db.time_zone = name
  if reopens_a_term(db, old_date, db.today(tx.now)) {
    fail calls.invalid(
      "The date is earlier there, which would reopen a repair's thirty days. Try after midnight there."
    )
  }

  name
}

// A repair that was provisional again could be regraded. One that has come back counts too, since
// its return could be undone.
fn reopens_a_term(db: State, old_date: Date, new_date: Date) -> Bool {
  db.items.all().values().any(item => item.repairs.any(repair => {
    repair.passed_on() is some(passed_on)
      and not is_within_term(passed_on, old_date)
      and is_within_term(passed_on, new_date)
  }))
}
