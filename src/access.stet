// Who may do what, and when. Everyone who was invited may read the whole league, so this is about
// changes. The page is sent the same answers, so it offers only what the server would allow.
import calls { Seen }
import time { Date }
import server/backend { Tx, User }
import ./model/item { Item }
import ./model/repair { Repair }
import ./roles { Role }
import ./state { State }

pub fn is_checker(rank: Int) -> Bool { rank >= Role.checker.rank() }
pub fn is_coordinator(rank: Int) -> Bool { rank >= Role.coordinator.rank() }

// Who is asking, and on what day.
pub data Actor { id: Text, is_checker: Bool, today: Date }

pub fn viewer(db: State, user: User, now: Moment) -> Actor {
  Actor { id: user.id, is_checker: is_checker(user.role), today: db.today(now) }
}

// Those that are about a repair apply to the item's latest.
pub type Action = log_repair | amend_repair

// Returns why the actor may not do this to the item, or none if they may.
pub fn refusal(actor: Actor, item: Item, action: Action) -> Text? {
  match action {
    :log_repair => logging_refusal(item)
    :amend_repair => amending_refusal(actor, item.latest())
  }
}

pub fn allowed(actor: Actor, item: Item) -> List<Action> {
  Action.all.filter(action => refusal(actor, item, action) is none)
}

// Returns the item if the caller may do `action` to it. Otherwise the page shows why they may not.
pub fn item_for(db: State, tx: Tx, id: Str, action: Action) -> Item {
  saved = existing_item(db, id)
  actor = Actor { id: tx.user_id, is_checker: is_checker(tx.role), today: db.today(tx.now) }
  if refusal(actor, saved, action) is some(reason) { fail calls.forbidden(reason) }
  saved
}

// An item as it was when someone decided what to do with it.
pub data Version { item_id: Text, revision: Int }

// The same as `item_for`, but it also refuses a decision from a screen that's out of date.
pub fn seen_item_for(db: State, tx: Tx, seen: Seen<Version>, action: Action) -> (Text, Item) {
  item_id = seen.value.item_id
  saved = item_for(db, tx, item_id, action)
  seen.check_unchanged(Version { item_id, revision: saved.revision })
  (item_id, saved)
}

pub fn existing_item(db: State, id: Str) -> Item {
  db.items.get(id) else fail calls.not_found("There's no such item.")
}

fn logging_refusal(item: Item) -> Text? {
  match item.stage() {
    :needs_repair => none
    :awaiting_inspection => "A repair of this item is already waiting for inspection."
    :in_use => "This item is still marked as in use. Ask a checker to record its return first."
  }
}

fn amending_refusal(actor: Actor, latest: Repair?) -> Text? {
  repair = latest else return no_repair
  if repair.repairer_id != actor.id { return "That isn't your repair." }
  if repair.inspection is not none {
    "That repair has been inspected, so it can't be changed."
  } else {
    none
  }
}

const no_repair = "This item has no repair logged. It may have been withdrawn."
