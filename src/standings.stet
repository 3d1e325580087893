// The league table, worked out afresh from every item's history.
import calls
import time { Date }
import server/backend { Now, User }
import ./account { name_of }
import ./model/outcome { Outcome }
import ./model/points
import ./shown { Person, ShownRepair, outcomes_shown }
import ./state { State }
import ./true_standings {
  adds_up, all_outcomes, by_repairer, has_each_entrant_once, has_true_places, has_true_scores,
  is_entrant, is_in_order,
}

pub data Score {
  secure: Int = 0,
  provisional: Int = 0,
  lasted_count: Int = 0,
  failed_count: Int = 0,
  next_safe_on: Date? = none,
}

// `place` is none until they have some secure points.
pub data Standing { person: Person, place: Int?, score: Score }

pub data League {
  today: Date,
  standings: List<Standing>,
  total: Score,
  on_offer: Int,
  ripening: List<ShownRepair>,  // the soonest to be safe first
}

export query league(_user: User, db: State, now: Now) -> League {
  spec all = all_outcomes(db, db.today(now))
  claim succeeds
    and has_each_entrant_once(result.standings, all)
    and has_true_scores(result.standings, all)
  claim succeeds and has_true_places(result.standings) and is_in_order(result.standings)
  claim succeeds and adds_up(result.total, all)
  claim succeeds
    and result.on_offer == db.items.entries().sum(((_, item)) => if item.retired_on is none {
      points.offer_after(item.repairs)
    } else {
      0
    })

  claim succeeds
    and is_permutation(outcomes_shown(result.ripening), all.filter(it => it.status is :provisional))

  today = db.today(now)
  repairs = all_repairs(db, today)
  League {
    today,
    standings: standings_of(repairs),
    total: score_of(repairs),
    on_offer: db.items.all().values().sum(item => item.offer()),
    ripening: ripening_of(repairs),
  }
}

// The newest repair comes first.
pub data TrackRecord { standing: Standing, repairs: List<ShownRepair> }

export query volunteer(_user: User, db: State, now: Now, id: Text) -> TrackRecord {
  name = db.names.get(id) else fail calls.not_found("There's no such volunteer.")
  repairs = all_repairs(db, db.today(now))
  standing = standings_of(repairs).first_where(it => it.person.id == id)
    else Standing { person: Person { id, name }, place: none, score: Score {} }
  theirs = repairs.filter(repair => repair.repairer.id == id)
  TrackRecord { standing, repairs: theirs.sorted_by(repair => repair.date).reversed() }
}

fn all_repairs(db: State, today: Date) -> List<ShownRepair> {
  claim outcomes_shown(result) == all_outcomes(db, today)
  claim are_consistent(result)

  db.items.all().to_list().flat_map(((id, item)) => shown.repairs_of(db, today, id, item))
}

// Each person has one name throughout, and a repair has a grade if it has passed.
spec fn are_consistent(repairs: [ShownRepair]) -> Bool {
  every it in repairs {
    (it.grade is none) == (it.status is :waiting | :sent_back) and every other in repairs {
      if other.repairer.id == it.repairer.id { other.repairer == it.repairer }
    }
  }
}

fn ripening_of(repairs: [ShownRepair]) -> List<ShownRepair> {
  claim is_permutation(
    outcomes_shown(result),
    outcomes_shown(repairs).filter(it => it.status is :provisional),
  )

  soonest_first =
    repairs.filter(repair => repair.status is :provisional).sorted_by(repair => -repair.day)
  spec unsorted = repairs.filter(repair => repair.status is :provisional)
  prove outcomes_shown(unsorted) == outcomes_shown(repairs).filter(it => it.status is :provisional)
  proof permutation_map(soonest_first, unsorted, it => it.outcome())
  soonest_first
}

// Everyone who has had a repair pass. Provisional points only order those who share a place.
fn standings_of(repairs: [ShownRepair]) -> List<Standing> {
  proved require are_consistent(repairs)
  claim has_each_entrant_once(result, outcomes_shown(repairs))
  claim has_true_scores(result, outcomes_shown(repairs))
  claim has_true_places(result)
  claim is_in_order(result)

  scores = scores_of(repairs)
  standings = scores.map((person, score) => {
    ahead = scores.count((_, other) => other.secure > score.secure)
    Standing { person, score, place: if score.secure > 0 { ahead + 1 } else { none } }
  })

  standings.sorted_by(it => (-it.score.secure, -it.score.provisional, it.person.name[..]))
}

fn scores_of(repairs: [ShownRepair]) -> Map<Person, Score> {
  proved require are_consistent(repairs)
  claim every id: Text {
    result.keys().count(person => person.id == id)
      == if is_entrant(id, outcomes_shown(repairs)) { 1 } else { 0 }
  }

  claim every person, score in result {
    adds_up(score, by_repairer(outcomes_shown(repairs), person.id))
  }

  var scores = Map<Person, Score>()
  for at, repair in repairs {
    invariant every person: Person {
      scores.has(person) == repairs[..at].any(it => it.repairer == person and it.grade is not none)
    }

    invariant every id: Text {
      scores.keys().count(person => person.id == id)
        == if is_entrant(id, outcomes_shown(repairs[..at])) { 1 } else { 0 }
    }

    invariant every it in repairs {
      adds_up(
        scores.get(it.repairer) else Score {},
        by_repairer(outcomes_shown(repairs[..at]), it.repairer.id),
      )
    }

    prove every id: Text {
      by_repairer(outcomes_shown(repairs[..at + 1]), id)
        == by_repairer(outcomes_shown(repairs[..at]), id)
          + if id == repair.repairer.id { [repair.outcome()] } else { [] }
    }

    if repair.grade is not none { scores.get_or_insert(repair.repairer, Score {}).add(repair) }
  }

  scores
}

fn score_of(repairs: [ShownRepair]) -> Score {
  claim adds_up(result, outcomes_shown(repairs))

  var score = Score {}
  for at, repair in repairs {
    invariant adds_up(score, outcomes_shown(repairs[..at]))

    score.add(repair)
  }

  score
}

fn Score.add(edit self, repair: ShownRepair) {
  claim every earlier: List<Outcome> {
    if adds_up(old self, earlier) { adds_up(self, earlier + [repair.outcome()]) }
  }

  match repair.status {
    :secure => {
      @secure += repair.points
      @lasted_count += 1
    }
    :provisional => {
      safe_on = repair.safe_on else panic("a repair that has passed has a safe date")
      @provisional += repair.points
      @next_safe_on = min(@next_safe_on else safe_on, safe_on)
    }
    :cancelled => @failed_count += 1
    :waiting | :sent_back => {}
  }
}
