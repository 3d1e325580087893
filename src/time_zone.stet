// The workshop's time zone, which decides when the thirtieth day ends.
import calls { Edit }
import tzdata
import server/backend { Staff, User }
import ./state { State }

export query current(_user: User, db: State) -> Text { db.time_zone }
export query choices(_staff: Staff) -> List<Text> { tzdata.names() }

export mutation change(_staff: Staff, edit db: State, zone: Edit<Text>) -> Text {
  name = zone.over(db.time_zone)
  if tzdata.load(name) is none { fail calls.invalid("That isn't a time zone.") }
  db.time_zone = name
  name
}
