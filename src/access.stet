// Who may do what, and when. Everyone who was invited may read the whole league, so this is about
// changes. The page is sent the same answers, so it offers only what the server would allow.
import calls { Seen }
import time { Date }
import server/backend { Tx, User }
import ./model/item { Item }
import ./model/repair { Repair }
import ./model/season { SavedSeason, Season }
import ./roles { Role }
import ./rulings
import ./state { State }

pub fn is_checker(rank: Int) -> Bool { rank >= Role.checker.rank() }
pub fn is_coordinator(rank: Int) -> Bool { rank >= Role.coordinator.rank() }

pub fn require_checker(user: User) {
  if not is_checker(user.role) { fail calls.forbidden(only_checkers) }
}

// Who is asking, and on what day.
pub data Actor { id: Text, is_checker: Bool, today: Date }

pub fn viewer(db: State, user: User, now: Moment) -> Actor {
  Actor { id: user.id, is_checker: is_checker(user.role), today: db.today(now) }
}

// Those that are about a repair apply to the item's latest.
pub type Action =
  | log_repair
  | amend_repair
  | move_repair
  | inspect
  | regrade
  | undo_inspection
  | record_return
  | undo_return
  | edit_details
  | retag
  | retire
  | bring_back

// Returns why the actor may not do this to the item, or none if they may.
pub fn refusal(actor: Actor, item: Item, action: Action) -> Text? {
  // The rules in `State.rules` would all hold if everything were refused, but this wouldn't.
  claim (result is none) == may(actor, item, action)

  match action {
    :log_repair => item.stage().why_no_repair()
    :amend_repair => amending_refusal(actor, item.latest())
    :move_repair => moving_refusal(actor, item.latest())
    :inspect => judging_refusal(actor, item, inspecting_refusal)
    :regrade => judging_refusal(actor, item, repair => regrading_refusal(repair, actor.today))
    :undo_inspection => judging_refusal(actor, item, repair => undoing_refusal(repair, actor.today))
    :record_return => judging_refusal(actor, item, returning_refusal)
    :undo_return => judging_refusal(actor, item, unreturning_refusal)
    :edit_details => editing_refusal(actor, item)
    :retag => retagging_refusal(actor, item)
    :retire | :bring_back if not actor.is_checker => only_checkers
    :retire =>
      unless(item.stage() is :needs_repair, "Only an item that needs repair can be retired.")
    :bring_back => unless(item.stage() is :retired, "This item isn't retired.")
  }
}

// The same rules without their messages, as NOTES.md gives them.
spec fn may(actor: Actor, item: Item, action: Action) -> Bool {
  (latest, is_open) = (item.repairs.last(), item.retired_on is none)
  (inspection, is_back) = (latest?.inspection, latest?.comeback is not none)
  is_in_use = inspection?.verdict is some(:passed(_)) and not is_back
  needs_repair = is_open and (latest is none or is_back or inspection?.verdict is some(:sent_back))
  is_judge =
    is_open and actor.is_checker and latest is some(repair) and repair.repairer_id != actor.id
  match action {
    :log_repair => needs_repair
    :amend_repair => latest?.repairer_id == actor.id and inspection is none
    :move_repair =>
      actor.is_checker and latest?.status(actor.today) is some(:waiting | :provisional)
    :inspect => is_judge and inspection is none
    :regrade => is_judge and latest?.status(actor.today) == :provisional
    :undo_inspection => is_judge and inspection?.date == actor.today and not is_back
    :record_return => is_judge and is_in_use
    :undo_return => is_judge and is_back
    :edit_details => actor.is_checker or item.booked_in_by == actor.id
    :retag => if item.repairs.any(it => it.has_passed()) {
      actor.is_checker and latest?.repairer_id != actor.id
    } else {
      actor.is_checker or item.booked_in_by == actor.id
    }
    :retire => actor.is_checker and needs_repair
    :bring_back => actor.is_checker and not is_open
  }
}

pub spec fn caller_may(db: State, tx: Tx, id: Str, action: Action) -> Bool {
  actor = Actor {
    id: tx.user_id,
    is_checker: tx.role >= Role.checker.rank(),
    today: db.today(tx.now),
  }

  db.items.row(id) is some(item) and may(actor, item, action)
}

// Whether they may do it, and their screen is up to date.
pub spec fn caller_may_decide(db: State, tx: Tx, seen: Seen<Version>, action: Action) -> Bool {
  Version { item_id, revision } = seen.value
  caller_may(db, tx, item_id, action) and db.items.row(item_id)?.revision == revision
}

// Whether the item's latest repair may be moved to this person.
pub spec fn may_receive(db: State, id: Str, to_id: Text) -> Bool {
  db.names.row(to_id) is not none
    and db.latest_repair(id) is some(repair)
    and repair.repairer_id != to_id
    and repair.inspection?.checker_id != to_id
    and rulings.first_by(db, id, to_id) is none
}

pub fn allowed(actor: Actor, item: Item) -> List<Action> {
  claim every action: Action { result.has(action) == may(actor, item, action) }

  Action.all.filter(action => refusal(actor, item, action) is none)
}

// Returns the item if the caller may do `action` to it. Otherwise the page shows why they may not.
pub fn item_for(db: State, tx: Tx, id: Str, action: Action) -> Item {
  saved = existing_item(db, id)
  actor = Actor { id: tx.user_id, is_checker: is_checker(tx.role), today: db.today(tx.now) }
  if refusal(actor, saved, action) is some(reason) { fail calls.forbidden(reason) }
  saved
}

// An item as it was when someone decided what to do with it.
pub data Version { item_id: Text, revision: Int }

// The same as `item_for`, but it also refuses a decision from a screen that's out of date.
pub fn seen_item_for(db: State, tx: Tx, seen: Seen<Version>, action: Action) -> (Text, Item) {
  item_id = seen.value.item_id
  saved = item_for(db, tx, item_id, action)
  seen.check_unchanged(Version { item_id, revision: saved.revision })
  (item_id, saved)
}

pub fn existing_item(db: State, id: Str) -> Item {
  db.items.get(id) else fail calls.not_found("There's no such item.")
}

pub fn existing_season(db: State, id: Str) -> SavedSeason {
  db.seasons.get(id) else fail calls.not_found("There's no such season. It may have been removed.")
}

// Only a coordinator changes a season, which `Staff` sees to, and only until it's declared.
pub fn undeclared_season(db: State, id: Str) -> Season {
  saved = existing_season(db, id)
  if saved.declaration is not none {
    fail calls.forbidden("This season has been declared, so it's final.")
  }

  saved.details
}

fn editing_refusal(actor: Actor, item: Item) -> Text? {
  unless(
    actor.is_checker or item.booked_in_by == actor.id,
    "Only a checker, or whoever booked this item in, can change its details.",
  )
}

// Returns are recorded by tag, so changing one decides points too.
fn retagging_refusal(actor: Actor, item: Item) -> Text? {
  if not item.repairs.any(repair => repair.has_passed()) { return editing_refusal(actor, item) }
  unless(
    actor.is_checker and item.latest()?.repairer_id != actor.id,
    "This item has earned points, so only a checker who didn't do its latest repair can change its tag.",
  )
}

fn amending_refusal(actor: Actor, latest: Repair?) -> Text? {
  repair = latest else return no_repair
  if repair.repairer_id != actor.id { return "That isn't your repair." }
  unless(repair.inspection is none, "That repair has been inspected, so it can't be changed.")
}

// A checker may move their own repair, since theirs may be the name that was left signed in.
fn moving_refusal(actor: Actor, latest: Repair?) -> Text? {
  if not actor.is_checker { return only_checkers }
  repair = latest else return no_repair
  match repair.status(actor.today) {
    :waiting | :provisional => none
    :secure => "That repair's points are secure, so it can't be moved."
    :cancelled => "That repair's points were cancelled, so it can't be moved."
    :sent_back => "That repair was sent back, so it can't be moved."
  }
}

// Returns why the item's latest repair may not be moved to this person, or none if it may.
pub fn receiving_refusal(db: State, id: Str, latest: Repair, to_id: Str) -> Text? {
  if not db.names.has(to_id) {
    return "There's no such person. Their invitation may have been withdrawn."
  }

  if latest.repairer_id == to_id { return "It's already their repair." }
  if latest.inspection?.checker_id == to_id { return own_grade }
  match try rulings.first_by(db, id, to_id) {
    :regraded => own_grade
    :undid_inspection =>
      "They undid another checker's inspection of this repair, so it can't be moved to them."
    :undid_return => "They undid a return of this repair, so it can't be moved to them."
    :changed_tag =>
      "They changed the item's tag while this was its latest repair, so it can't be moved to them."
  }
}

// Whatever judges a repair takes a checker who has no stake in its points.
fn judging_refusal(actor: Actor, item: Item, repair_refusal: fn(Repair) -> Text?) -> Text? {
  if not actor.is_checker { return only_checkers }
  if item.stage() is :retired { return "This item has been retired. Bring it back first." }
  repair = item.latest() else return no_repair
  if repair.repairer_id == actor.id {
    return "That's your own repair, so another checker has to do this."
  }

  repair_refusal(repair)
}

fn inspecting_refusal(repair: Repair) -> Text? {
  unless(repair.inspection is none, "That repair has already been inspected.")
}

fn regrading_refusal(repair: Repair, today: Date) -> Text? {
  unless(
    repair.status(today) is :provisional,
    "A repair can only be regraded while its points are provisional.",
  )
}

fn undoing_refusal(repair: Repair, today: Date) -> Text? {
  if repair.inspection is none { return "The latest repair hasn't been inspected." }
  if repair.comeback is not none { return "The item has come back since that inspection." }
  unless(
    repair.inspection?.date == today,
    "An inspection can only be undone on the day it was made.",
  )
}

fn returning_refusal(repair: Repair) -> Text? {
  unless(
    repair.has_passed() and repair.comeback is none,
    "This item is already back in the workshop.",
  )
}

fn unreturning_refusal(repair: Repair) -> Text? {
  unless(
    repair.comeback is not none,
    "That return has been undone already, or another repair has been logged since.",
  )
}

fn unless(is_allowed: Bool, reason: Str) -> Text? {
  if is_allowed { none } else { Text(reason) }
}

const only_checkers = "Only a checker can do that."
const own_grade = "They passed or regraded this repair, and nobody inspects their own."
const no_repair = "This item has no repair logged. It may have been withdrawn."
