// What the standings have to show, given the outcome of every repair. standings.stet claims these.
// Nothing here is built, so keep it plain, and apart from the code.
import time { Date }
import ./model/declaration { Declaration }
import ./model/item { Item }
import ./model/outcome { Outcome, outcomes }
import ./model/points
import ./model/score { Score }
import ./model/season { Season }
import ./shown { outcomes_shown }
import ./standings { League, Standing }
import ./state { State }

pub spec fn all_outcomes(items: [(Text, Item)], today: Date) -> [Outcome] {
  items.flat_map(((_, item)) => outcomes(item.repairs, today))
}

pub spec fn all_added_points(items: [(Text, Item)]) -> Int {
  items.sum(((_, item)) => points.all_added_points(item.repairs))
}

// The points that no repair has taken yet, on the items that are retired or on those that aren't.
pub spec fn offers(items: [(Text, Item)], is_retired: Bool) -> Int {
  items.sum(((_, item)) => {
    if (item.retired_on is not none) == is_retired { points.offer_after(item.repairs) } else { 0 }
  })
}

pub spec fn by_repairer(all: [Outcome], id: Text) -> [Outcome] {
  all.filter(it => it.repairer_id == id)
}

// A repair belongs to the season in which it passed.
pub spec fn belongs_to(outcome: Outcome, season: Season) -> Bool {
  outcome.passed_day is some(day)
    and season.first_day.day_number() <= day <= season.last_day.day_number()
}

pub spec fn outcomes_in(season: Season, all: [Outcome]) -> [Outcome] {
  all.filter(it => belongs_to(it, season))
}

// Whether its rows, totals and ripening list hold just these repairs' points.
pub spec fn is_true_league(league: League, all: [Outcome]) -> Bool {
  is_true_table(league.standings, all)
    and adds_up(league.total, all)
    and is_permutation(outcomes_shown(league.ripening), all.filter(it => it.status is :provisional))
    and league.standings.sum(row => row.score.secure + row.score.provisional)
      == all.sum(it => it.held())
}

// Whether it has the declared rows and totals, and nothing ripening.
pub spec fn shows_declaration(league: League, declared: Declaration) -> Bool {
  league.total == declared.total
    and league.ripening.is_empty()
    and league.standings.size == declared.rows.size
    and every i in 0..declared.rows.size {
      (row, saved) = (league.standings[i], declared.rows[i])
      row.person.id == saved.repairer_id and row.place == saved.place and row.score == saved.score
    }
}

pub spec fn is_true_declaration(declared: Declaration, all: [Outcome]) -> Bool {
  any league: League {
    is_true_league(league, all) and shows_declaration(league, declared)
  }
}

// Whoever is first wins. So nobody wins without secure points, or is passed over for someone who
// has no more.
pub proof fn first_place_has_the_most_points(table: [Standing]) {
  require has_true_places(table)
  claim every row in table {
    (row.place == 1)
      == (row.score.secure > 0 and table.all(it => it.score.secure <= row.score.secure))
  }
}

pub proof fn a_ready_season_has_ripened(items: [(Text, Item)], season: Season, today: Date) {
  require today.day_number() > season.last_day.day_number() + 30
  claim outcomes_in(season, all_outcomes(items, today))
    .filter(it => it.status is :provisional)
    .is_empty()

  if items.last() is some((_, last)) {
    a_ready_season_has_ripened(items[..items.size - 1], season, today)
    prove every it in outcomes(last.repairs, today) {
      not (belongs_to(it, season) and it.status is :provisional)
    }
  }
}

// `State.rules` keeps the seasons apart.
pub proof fn a_repair_counts_in_one_season(db: State, outcome: Outcome, id: Text, other_id: Text) {
  require db.has_separate_seasons()
  claim if db.seasons.row(id) is some(season) and db.seasons.row(other_id) is some(other) {
    id == other_id
      or not (belongs_to(outcome, season.details) and belongs_to(outcome, other.details))
  }
}

pub spec fn adds_up(score: Score, all: [Outcome]) -> Bool {
  score.secure == all.sum(it => if it.status is :secure { it.points } else { 0 })
    and score.provisional == all.sum(it => if it.status is :provisional { it.points } else { 0 })
    and score.lasted_count == all.count(it => it.status is :secure)
    and score.failed_count == all.count(it => it.status is :cancelled)
    and is_soonest(score.next_safe_on, all)
}

spec fn is_soonest(safe_on: Date?, all: [Outcome]) -> Bool {
  date = safe_on else return all.all(it => it.status is not :provisional)
  all.any(it => it.status is :provisional and it.safe_day == date.day_number())
    and every it in all {
      if it.status is :provisional { it.safe_day is some(day) and date.day_number() <= day }
    }
}

// An entrant is someone who has had a repair pass.
pub spec fn is_entrant(id: Text, all: [Outcome]) -> Bool {
  all.any(it => it.repairer_id == id and it.grade is not none)
}

pub spec fn is_true_table(table: [Standing], all: [Outcome]) -> Bool {
  has_each_entrant_once(table, all)
    and has_true_scores(table, all)
    and has_true_places(table)
    and is_in_order(table)
}

pub spec fn has_each_entrant_once(table: [Standing], all: [Outcome]) -> Bool {
  every id: Text {
    table.count(row => row.person.id == id) == if is_entrant(id, all) { 1 } else { 0 }
  }
}

pub spec fn has_true_scores(table: [Standing], all: [Outcome]) -> Bool {
  every row in table { adds_up(row.score, by_repairer(all, row.person.id)) }
}

pub spec fn has_true_places(table: [Standing]) -> Bool {
  every row in table {
    ahead = table.count(other => other.score.secure > row.score.secure)
    row.place == if row.score.secure > 0 { some(ahead + 1) } else { none }
  }
}

pub spec fn is_in_order(table: [Standing]) -> Bool {
  every i in 1..table.size {
    (above, below) = (table[i - 1].score, table[i].score)
    above.secure > below.secure
      or (above.secure == below.secure and above.provisional >= below.provisional)
  }
}

// Someone who isn't in the table has no place.
pub spec fn is_placed_by(standing: Standing, table: [Standing]) -> Bool {
  standing.place == table.first_where(row => row.person.id == standing.person.id)?.place
}

pub proof fn no_point_is_lost(items: [(Text, Item)], today: Date) {
  claim all_outcomes(items, today).sum(it => it.held())
      + offers(items, is_retired: false)
      + offers(items, is_retired: true)
    == all_added_points(items)

  if items.last() is some((_, last)) {
    outcome.no_point_is_lost(last.repairs, today)
    no_point_is_lost(items[..items.size - 1], today)
  }
}
