// The register of equipment.
import calls { Edit, Seen }
import server/backend { Now, Tx, User }
import ../share/stages { Stage }
import ../share/tags
import ../share/typed_text { tidied }
import ./access { Version }
import ./cards { Card }
import ./model/item { Details, Item, Tag }
import ./model/repair { Fault }
import ./shown { ShownItem, ShownRepair, are_true_figures }
import ./state { State }
import ./uniqueness { another_has }

pub data ListedItem {
  key id: Text,
  details: Details,
  tag_key: Text,  // so that the page needn't work it out at each keystroke
  stage: Stage,
  repair_count: Int,
  offer: Int,
}

pub fn ListedItem.new(id: Str, item: Item) -> ListedItem {
  claim result.id == id and result.offer == item.offer()

  ListedItem {
    id,
    details: item.details,
    tag_key: tags.key_of(item.details.tag),
    stage: item.stage(),
    repair_count: item.repairs.size,
    offer: item.offer(),
  }
}

export query list(_user: User, db: State) -> List<ListedItem> {
  claim succeeds and result.size == db.items.entries().size
  claim succeeds and every it in result {
    db.items.row(it.id) is some(item) and it.offer == item.offer()
  }

  db.items.all().map(row => ListedItem(row.key(), row.value()))
}

export query one(user: User, db: State, now: Now, id: Text) -> ShownItem<Card> {
  claim succeeds == (db.items.row(id) is not none)
  claim if succeeds and db.items.row(id) is some(item) {
    are_true_figures(result.offer, result.repairs.map(card => card.repair), item, db.today(now))
  }

  (viewer, item) = (access.viewer(db, user, now), access.existing_item(db, id))
  repairs = shown.repairs_of(db, viewer.today, id, item)
  shown.item_of(db, viewer, id, item, cards.of_item(db, id, repairs))
}

export query needing_repair(user: User, db: State, now: Now) -> List<ShownItem<ShownRepair>> {
  claim succeeds and every it in result {
    db.items.row(it.id) is some(item)
      and are_true_figures(it.offer, it.repairs, item, db.today(now))
  }

  in_stage(user, db, now, :needs_repair).sorted_by(item => -item.offer)
}

// How many of the waiting repairs this person could inspect. Every screen awaits this, so it holds
// only one item at a time.
export query count_to_inspect(user: User, db: State, now: Now) -> Int {
  viewer = access.viewer(db, user, now)
  var count = 0
  for row in db.items.all_with_key(it => it.stage, Stage.awaiting_inspection.name) {
    if access.refusal(viewer, row.value(), :inspect) is none { count += 1 }
  }

  count
}

// Those that have waited longest come first.
pub fn in_stage(user: User, db: State, now: Moment, stage: Stage) -> List<ShownItem<ShownRepair>> {
  claim every it in result {
    db.items.row(it.id) is some(item)
      and are_true_figures(it.offer, it.repairs, item, db.today(now))
  }

  viewer = access.viewer(db, user, now)
  db.items
    .all_with_key(it => it.stage, stage.name)
    .map(row => {
      (id, item) = (row.key(), row.value())
      shown.item_of(db, viewer, id, item, shown.repairs_of(db, viewer.today, id, item))
    })
    .sorted_by(item => item.since)
}

export mutation book_in(edit db: State, edit tx: Tx, details: Details, fault: Fault) -> Text {
  add_item(edit db, edit tx, details, fault)
}

// Adds an item that needs repair, and returns its id.
pub fn add_item(edit db: State, edit tx: Tx, details: Details, fault: Fault) -> Text {
  id = tx.new_id()
  if db.items.has(id) { panic("a new id is never in use") }
  item = Item {
    details: with_free_tag(db, id, details),
    booked_in_by: tx.user_id,
    booked_in_on: db.today(tx.now),
    first_fault: fault,
  }

  db.save_item(edit tx, id, item, :booked_in)
  id
}

export mutation edit_details(
  edit db: State,
  edit tx: Tx,
  id: Text,
  change: Edit<Details>,
) -> Details {
  item = access.item_for(db, tx, id, :edit_details)
  details = with_free_tag(db, id, change.over(item.details))
  if details.tag != item.details.tag {
    _ = access.item_for(db, tx, id, :retag)
    db.save_item(edit tx, id, Item { ..item, details }, :retagged)
  } else if details != item.details {
    db.save_item(edit tx, id, Item { ..item, details }, :details_changed)
  }

  details
}

// For an item that's beyond repair. It leaves the workbench, and its history stays.
export mutation retire(edit db: State, edit tx: Tx, seen: Seen<Version>) {
  (id, item) = access.seen_item_for(db, tx, seen, :retire)
  retired = Item { ..item, retired_on: db.today(tx.now) }
  db.save_item(edit tx, id, retired, :retired)
}

export mutation bring_back(edit db: State, edit tx: Tx, seen: Seen<Version>) {
  (id, item) = access.seen_item_for(db, tx, seen, :bring_back)
  db.save_item(edit tx, id, Item { ..item, retired_on: none }, :brought_back)
}

// Tidies a new or changed tag, and refuses it if it matches that of an item other than `id`. An old
// tag that's left alone is kept, whatever it matches.
fn with_free_tag(db: State, id: Str, details: Details) -> Details {
  saved_tag = db.items.get(id)?.details.tag
  if details.tag == saved_tag { return details }
  tag = Tag.of(tidied(details.tag)) else fail calls.invalid("Enter the item's tag.", field: "tag")
  if tag == saved_tag { return Details { ..details, tag } }

  wanted = tags.key_of(tag)
  if wanted.is_empty() {
    fail calls.invalid("Enter a tag with a letter or a digit in it.", field: "tag")
  }

  if another_has(db.items, it => it.tag, wanted, id, own => tags.key_of(own.details.tag)) {
    fail calls.invalid("Another item already has that tag.", field: "tag")
  }

  Details { ..details, tag }
}
