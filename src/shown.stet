// Items and repairs as the page gets them, with names in place of ids and the points worked out.
import time { Date }
import ../share/grades { Grade }
import ../share/ripening
import ../share/stages { Stage }
import ./access { Action, Actor, Version }
import ./account { name_of }
import ./model/declaration { RepairId }
import ./model/item { Details, Item }
import ./model/outcome { Outcome, outcomes }
import ./model/points
import ./model/repair { Status, Work }
import ./model/season { Season }
import ./state { State }
import ./trails

pub data Person { id: Text, name: Text }

// What someone wrote as they booked an item in, inspected it or recorded its return.
pub data Finding { author: Text, date: Date, note: Text }

pub data ShownRepair {
  item_id: Text,
  details: Details,
  number: Int,  // counted from 1 for each item
  repairer: Person,
  date: Date,
  work: Work,
  status: Status,
  grade: Grade?,
  points: Int,
  inherited: Int,  // the part of `points` that came from an offer
  own_best: Int,   // the repairer's highest grade in that offer, in points
  day: Int,        // how many days ago it passed, or 0 if it hasn't
  safe_on: Date?,
  inspection: Finding?,
  comeback: Finding?,
}

pub fn ShownRepair.id(self) -> RepairId { RepairId { item_id: @item_id, number: @number } }

fn ShownRepair.passed_on(self) -> Date? {
  if @grade is none { none } else { @inspection?.date }
}

pub fn ShownRepair.has_passed_in(self, season: Season) -> Bool {
  @passed_on() is some(day) and season.has_day(day)
}

pub spec fn ShownRepair.outcome(self) -> Outcome {
  Outcome {
    repairer_id: @repairer.id,
    status: @status,
    grade: @grade,
    points: @points,
    inherited: @inherited,
    passed_day: if @passed_on() is some(date) { date.day_number() } else { none },
    safe_day: if @safe_on is some(date) { date.day_number() } else { none },
  }
}

pub spec fn outcomes_shown(repairs: [ShownRepair]) -> [Outcome] { repairs.map(it => it.outcome()) }

// `R` is how its repairs are shown: each is a `ShownRepair` in a list, or a `Card` on its own
// screen.
pub data ShownItem<R> {
  key id: Text,
  version: Version,
  details: Details,
  stage: Stage,
  booking: Finding,
  fault: Text,
  since: Date,
  offer: Int,
  repairs: List<R>,
  repair_key: Text?,  // The latest repair's. A form that's about it needs this as its `key`.
  allowed: List<Action>,
  today: Date,
}

// Whether these are the item's offer, and each repair's status, points and safe date.
pub spec fn are_true_figures(offer: Int, repairs: [ShownRepair], item: Item, today: Date) -> Bool {
  offer == item.offer() and outcomes_shown(repairs) == outcomes(item.repairs, today)
}

pub fn item_of<R>(
  db: State,
  viewer: Actor,
  id: Str,
  item: Item,
  take repairs: List<R>,
) -> ShownItem<R> {
  claim result.id == id and result.offer == item.offer() and identical(result.repairs, repairs)

  ShownItem {
    id,
    version: Version { item_id: id, revision: item.revision },
    details: item.details,
    stage: item.stage(),
    booking: finding(db, item.booked_in_by, item.booked_in_on, item.first_fault),
    fault: item.latest_fault(),
    since: item.stage_began(),
    offer: item.offer(),
    repairs,
    repair_key: trails.latest(db, id)?.key,
    today: viewer.today,
    allowed: access.allowed(viewer, item),
  }
}

pub fn repairs_of(db: State, today: Date, item_id: Str, item: Item) -> List<ShownRepair> {
  claim outcomes_shown(result) == outcomes(item.repairs, today)
  claim every it in result { it.repairer.name == name_of(db, it.repairer.id) }
  claim every it in result { (it.grade is none) == (it.status is :waiting | :sent_back) }

  // No point is lost or counted twice.
  claim result.sum(it => it.outcome().held()) + points.offer_after(item.repairs)
    == points.all_added_points(item.repairs)

  claim result.count(it => it.status is :provisional) <= 1

  awards = points.ledger(item.repairs).awards
  List.filled_by(item.repairs.size, i => {
    repair = item.repairs[i]
    ShownRepair {
      item_id,
      details: item.details,
      number: i + 1,
      repairer: Person { id: repair.repairer_id, name: name_of(db, repair.repairer_id) },
      date: repair.date,
      work: repair.work,
      status: repair.status(today),
      grade: repair.grade(),
      points: awards[i].total(),
      inherited: awards[i].inherited,
      own_best: awards[i].own_best,
      day: ripening.days_since(repair.passed_on() else today, today),
      safe_on: repair.passed_on().map(ripening.safe_date),
      inspection: repair.inspection.map(it => finding(db, it.checker_id, it.date, it.note)),
      comeback: repair.comeback.map(it => finding(db, it.checker_id, it.date, it.fault)),
    }
  })
}

fn finding(db: State, author_id: Str, date: Date, note: Str) -> Finding {
  Finding { author: name_of(db, author_id), date, note }
}
