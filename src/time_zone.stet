// The workshop's time zone, which decides when the thirtieth day ends.
import calls { Edit }
import time { Date }
import tzdata
import server/backend { Staff, Tx, User }
import ./state { State }

export query current(_user: User, db: State) -> Text { db.time_zone }
export query choices(_staff: Staff) -> List<Text> { tzdata.names() }

export mutation change(_staff: Staff, edit db: State, edit tx: Tx, zone: Edit<Text>) -> Text {
  name = zone.over(db.time_zone)
  if tzdata.load(name) is none { fail calls.invalid("That isn't a time zone.") }
  old_date = db.today(tx.now)
  db.time_zone = name
  if unripens_points(db, old_date, db.today(tx.now)) {
    fail calls.invalid(
      "The date is earlier there, so some secure points would be provisional again. Try after midnight there."
    )
  }

  name
}

// Points that were provisional again could be regraded.
fn unripens_points(db: State, old_date: Date, new_date: Date) -> Bool {
  db.items.all().values().any(item => {
    item.repairs.any(it => it.status(old_date) is :secure and it.status(new_date) is :provisional)
  })
}
