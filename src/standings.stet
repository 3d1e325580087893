// The league table, worked out afresh from every item's history.
import calls
import time { Date }
import server/backend { Now, User }
import ./shown { Person, ShownRepair }
import ./state { State }

pub data Score {
  secure: Int = 0,
  provisional: Int = 0,
  lasted_count: Int = 0,
  failed_count: Int = 0,
  next_safe_on: Date? = none,
}

// `place` is none until they have some secure points.
pub data Standing { person: Person, place: Int?, score: Score }

pub data League {
  today: Date,
  standings: List<Standing>,
  total: Score,
  on_offer: Int,
  ripening: List<ShownRepair>,  // the soonest to be safe first
}

export query league(_user: User, db: State, now: Now) -> League {
  today = db.today(now)
  repairs = all_repairs(db, today)
  League {
    today,
    standings: standings_of(repairs),
    total: score_of(repairs),
    on_offer: db.items.all().values().sum(item => item.offer()),
    ripening: repairs
      .filter(repair => repair.status is :provisional)
      .sorted_by(repair => -repair.day),
  }
}

// The newest repair comes first.
pub data TrackRecord { standing: Standing, repairs: List<ShownRepair> }

export query volunteer(_user: User, db: State, now: Now, id: Text) -> TrackRecord {
  name = db.names.get(id) else fail calls.not_found("There's no such volunteer.")
  repairs = all_repairs(db, db.today(now))
  standing = standings_of(repairs).first_where(it => it.person.id == id)
    else Standing { person: Person { id, name }, place: none, score: Score {} }
  theirs = repairs.filter(repair => repair.repairer.id == id)
  TrackRecord { standing, repairs: theirs.sorted_by(repair => repair.date).reversed() }
}

fn all_repairs(db: State, today: Date) -> List<ShownRepair> {
  var repairs = List<ShownRepair>()
  for row in db.items.all() {
    repairs.append(shown.repairs_of(db, today, row.key(), row.value()))
  }

  repairs
}

// Everyone who has had a repair pass. Provisional points only order those who share a place.
fn standings_of(repairs: [ShownRepair]) -> List<Standing> {
  var scores = Map<Person, Score>()
  for repair in repairs {
    if repair.grade is not none { scores.get_or_insert(repair.repairer, Score {}).add(repair) }
  }

  standings = scores.map((person, score) => {
    ahead = scores.count((_, other) => other.secure > score.secure)
    Standing { person, score, place: if score.secure > 0 { ahead + 1 } else { none } }
  })

  standings.sorted_by(it => (-it.score.secure, -it.score.provisional, it.person.name[..]))
}

fn score_of(repairs: [ShownRepair]) -> Score {
  var score = Score {}
  for repair in repairs { score.add(repair) }
  score
}

fn Score.add(edit self, repair: ShownRepair) {
  match repair.status {
    :secure => {
      @secure += repair.points
      @lasted_count += 1
    }
    :provisional => {
      safe_on = repair.safe_on else panic("a repair that has passed has a safe date")
      @provisional += repair.points
      @next_safe_on = min(@next_safe_on else safe_on, safe_on)
    }
    :cancelled => @failed_count += 1
    :waiting | :sent_back => {}
  }
}
