// The workshop's time zone, which decides when the thirtieth day ends.
import calls { Edit }
import tzdata
import server/backend { Staff, Tx, User }
import ./state { State }

export query current(_user: User, db: State) -> Text { db.time_zone }
export query choices(_staff: Staff) -> List<Text> { tzdata.names() }

export mutation change(_staff: Staff, edit db: State, edit tx: Tx, zone: Edit<Text>) -> Text {
  name = zone.over(db.time_zone)
  if tzdata.load(name) is none { fail calls.invalid("That isn't a time zone.") }
  old_date = db.today(tx.now)
  db.time_zone = name
  if db.today(tx.now) < old_date and db.items.size() > 0 {
    fail calls.invalid(
      "The date is earlier there, which could reopen an inspection or its thirty days. Try after midnight there."
    )
  }

  name
}
