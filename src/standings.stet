// The league table, worked out afresh from every item's history.
import calls
import time { Date }
import server/backend { Now, User }
import ./account { name_of }
import ./model/outcome { Outcome }
import ./model/score { Score }
import ./season_standings { SeasonPlace }
import ./shown { Person, ShownRepair, outcomes_shown }
import ./state { State }
import ./true_standings {
  adds_up, all_added_points, all_outcomes, by_repairer, is_entrant, is_placed_by, is_true_table,
  offers,
}

// `place` is none until they have some secure points.
pub data Standing { person: Person, place: Int?, score: Score }

pub data League {
  today: Date,
  standings: List<Standing>,
  total: Score,
  on_offer: Int,
  ripening: List<ShownRepair>,  // the soonest to be safe first
}

export query league(_user: User, db: State, now: Now) -> League {
  spec items = db.items.entries()
  spec all = all_outcomes(items, db.today(now))
  claim succeeds and is_true_table(result.standings, all)
  claim succeeds and adds_up(result.total, all)
  claim succeeds and result.on_offer == offers(items, is_retired: false)
  claim succeeds
    and is_permutation(outcomes_shown(result.ripening), all.filter(it => it.status is :provisional))

  // Each point that a grade added is in someone's row, on offer, or held by a retired item.
  claim succeeds
    and result.standings.sum(row => row.score.secure + row.score.provisional)
        + result.on_offer
        + offers(items, is_retired: true)
      == all_added_points(items)

  today = db.today(now)
  proof true_standings.no_point_is_lost(items, today)
  league_of(db, today, all_repairs(db, today))
}

// The points on offer are the whole workshop's, whichever repairs are counted.
pub fn league_of(db: State, today: Date, repairs: [ShownRepair]) -> League {
  proved require are_consistent(repairs)
  claim true_standings.is_true_league(result, outcomes_shown(repairs))
  claim result.today == today and result.on_offer == offers(db.items.entries(), is_retired: false)

  League {
    today,
    standings: standings_of(repairs),
    total: score_of(repairs),
    on_offer: points_on_offer(db),
    ripening: ripening_of(repairs),
  }
}

pub fn points_on_offer(db: State) -> Int {
  claim result == offers(db.items.entries(), is_retired: false)

  db.items.all().values().sum(item => item.offer())
}

// `standing` is for all time. The newest repair comes first.
pub data TrackRecord { standing: Standing, seasons: List<SeasonPlace>, repairs: List<ShownRepair> }

export query volunteer(_user: User, db: State, now: Now, id: Text) -> TrackRecord {
  spec all = all_outcomes(db.items.entries(), db.today(now))
  claim succeeds == (db.names.row(id) is not none)
  claim if succeeds {
    result.standing.person.id == id and adds_up(result.standing.score, by_repairer(all, id))
  }

  claim if succeeds {
    is_permutation(outcomes_shown(result.repairs), by_repairer(all, id))
  }

  // Their place is the one that they have in the league table.
  claim if succeeds {
    any table: List<Standing> {
      is_true_table(table, all) and is_placed_by(result.standing, table)
    }
  }

  name = db.names.get(id) else fail calls.not_found("There's no such volunteer.")
  today = db.today(now)
  repairs = all_repairs(db, today)
  TrackRecord {
    standing: standing_of(Person { id, name }, repairs),
    seasons: season_standings.places_of(db, today, id, repairs),
    repairs: credited_to(id, repairs),
  }
}

fn standing_of(person: Person, repairs: [ShownRepair]) -> Standing {
  proved require are_consistent(repairs)
  spec all = outcomes_shown(repairs)
  claim result.person.id == person.id and adds_up(result.score, by_repairer(all, person.id))
  claim any table: List<Standing> { is_true_table(table, all) and is_placed_by(result, table) }

  table = standings_of(repairs)
  if table.first_where(it => it.person.id == person.id) is some(standing) { return standing }
  prove not is_entrant(person.id, all)
  prove every it in by_repairer(all, person.id) { it.status is :waiting | :sent_back }
  Standing { person, place: none, score: Score {} }
}

// The repairs that are theirs now, whoever logged them.
fn credited_to(id: Text, repairs: [ShownRepair]) -> List<ShownRepair> {
  claim is_permutation(outcomes_shown(result), by_repairer(outcomes_shown(repairs), id))

  newest_first = repairs.filter(it => it.repairer.id == id).sorted_by(it => it.date).reversed()
  spec unsorted = repairs.filter(it => it.repairer.id == id)
  prove outcomes_shown(unsorted) == by_repairer(outcomes_shown(repairs), id)
  proof permutation_map(newest_first, unsorted, it => it.outcome())
  newest_first
}

pub fn all_repairs(db: State, today: Date) -> List<ShownRepair> {
  claim outcomes_shown(result) == all_outcomes(db.items.entries(), today)
  claim are_consistent(result)

  db.items.all().to_list().flat_map(((id, item)) => shown.repairs_of(db, today, id, item))
}

// Each person has one name throughout, and a repair has a grade if it has passed.
pub spec fn are_consistent(repairs: [ShownRepair]) -> Bool {
  every it in repairs {
    (it.grade is none) == (it.status is :waiting | :sent_back) and every other in repairs {
      if other.repairer.id == it.repairer.id { other.repairer == it.repairer }
    }
  }
}

fn ripening_of(repairs: [ShownRepair]) -> List<ShownRepair> {
  claim is_permutation(
    outcomes_shown(result),
    outcomes_shown(repairs).filter(it => it.status is :provisional),
  )

  soonest_first =
    repairs.filter(repair => repair.status is :provisional).sorted_by(repair => -repair.day)
  spec unsorted = repairs.filter(repair => repair.status is :provisional)
  prove outcomes_shown(unsorted) == outcomes_shown(repairs).filter(it => it.status is :provisional)
  soonest_first
}

// Everyone who has had a repair pass. Provisional points only order those who share a place.
pub fn standings_of(repairs: [ShownRepair]) -> List<Standing> {
  proved require are_consistent(repairs)
  claim true_standings.has_each_entrant_once(result, outcomes_shown(repairs))
  claim true_standings.has_true_scores(result, outcomes_shown(repairs))
  claim true_standings.has_true_places(result)
  claim true_standings.is_in_order(result)
  claim result.sum(row => row.score.secure + row.score.provisional)
    == outcomes_shown(repairs).sum(it => it.held())

  scores = scores_of(repairs)
  standings = scores.map((person, score) => {
    ahead = scores.count((_, other) => other.secure > score.secure)
    Standing { person, score, place: if score.secure > 0 { ahead + 1 } else { none } }
  })

  standings.sorted_by(it => (-it.score.secure, -it.score.provisional, it.person.name[..]))
}

fn scores_of(repairs: [ShownRepair]) -> Map<Person, Score> {
  proved require are_consistent(repairs)
  claim every id: Text {
    result.keys().count(person => person.id == id)
      == if is_entrant(id, outcomes_shown(repairs)) { 1 } else { 0 }
  }

  claim every person, score in result {
    adds_up(score, by_repairer(outcomes_shown(repairs), person.id))
  }

  claim result.values().sum(score => score.secure + score.provisional)
    == outcomes_shown(repairs).sum(it => it.held())

  var scores = Map<Person, Score>()
  for at, repair in repairs {
    invariant every person: Person {
      scores.has(person) == repairs[..at].any(it => it.repairer == person and it.grade is not none)
    }

    invariant every id: Text {
      scores.keys().count(person => person.id == id)
        == if is_entrant(id, outcomes_shown(repairs[..at])) { 1 } else { 0 }
    }

    invariant every it in repairs {
      adds_up(
        scores.get(it.repairer) else Score {},
        by_repairer(outcomes_shown(repairs[..at]), it.repairer.id),
      )
    }

    prove every id: Text {
      by_repairer(outcomes_shown(repairs[..at + 1]), id)
        == by_repairer(outcomes_shown(repairs[..at]), id)
          + if id == repair.repairer.id { [repair.outcome()] } else { [] }
    }

    if repair.grade is not none {
      add_to(edit scores.get_or_insert(repair.repairer, Score {}), repair)
    }
  }

  scores
}

fn score_of(repairs: [ShownRepair]) -> Score {
  claim adds_up(result, outcomes_shown(repairs))

  var score = Score {}
  for repair in repairs { add_to(edit score, repair) }

  score
}

fn add_to(edit score: Score, repair: ShownRepair) {
  claim every earlier: List<Outcome> {
    if adds_up(old score, earlier) { adds_up(score, earlier + [repair.outcome()]) }
  }

  match repair.status {
    :secure => {
      score.secure += repair.points
      score.lasted_count += 1
    }
    :provisional => {
      safe_on = repair.safe_on else panic("a repair that has passed has a safe date")
      score.provisional += repair.points
      score.next_safe_on = min(score.next_safe_on else safe_on, safe_on)
    }
    :cancelled => score.failed_count += 1
    :waiting | :sent_back => {}
  }
}
