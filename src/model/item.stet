// A piece of equipment, as it's saved.
import time { Date }
import ../../share/kinds { Kind }
import ./repair { Fault, Repair }

// A form shows the message that follows each `where`.
pub type Tag = Text
  where not it.is_blank() and it.char_count() <= 20, "Enter the item's tag, in up to 20 characters."

pub type Model = Text where it.char_count() <= 60, "Keep the make and model to 60 characters."

pub data Details { tag: Tag, kind: Kind, model: Model }

// `repairs` has the oldest first, and only the last of them can still be open.
pub data Item {
  details: Details,
  booked_in_by: Text,
  booked_in_on: Date,
  first_fault: Fault,
  repairs: List<Repair> = [],
} where every i in 0..repairs.size - 1 { repairs[i].is_over() }

pub proof fn only_one_repair_is_provisional(item: Item, today: Date) {
  claim every i in 0..item.repairs.size {
    if item.repairs[i].status(today) is :provisional { i == item.repairs.size - 1 }
  }
}
