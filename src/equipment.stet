// The register of equipment.
import calls
import unicode
import server/backend { Tx, User }
import ./model/item { Details, Item, Tag }
import ./model/repair { Fault }
import ./state { State }

pub data ListedItem { key id: Text, details: Details, fault: Text }

export query list(_user: User, db: State) -> List<ListedItem> {
  db.items.all().map(row => {
    ListedItem { id: row.key(), details: row.value().details, fault: row.value().first_fault }
  })
}

// Adds an item that needs repair, and returns its id.
export mutation book_in(
  user: User,
  edit db: State,
  edit tx: Tx,
  details: Details,
  fault: Fault,
) -> Text {
  id = tx.new_id()
  checked = with_free_tag(db, id, details)
  db.items.insert(id, Item {
    details: checked,
    booked_in_by: user.id,
    booked_in_on: db.today(tx.now),
    first_fault: fault,
  })

  id
}

// Trims the tag, and refuses it if an item other than `id` has it.
fn with_free_tag(db: State, id: Str, details: Details) -> Details {
  tag = Tag.of(unicode.trim(details.tag))
    else fail calls.invalid("Enter the item's tag.", field: "tag")
  if db.items.find(it => it.tag, unicode.name_key(tag)) is some((owner_id, _)) and owner_id != id {
    fail calls.invalid("Another item already has that tag.", field: "tag")
  }

  Details { ..details, tag }
}
