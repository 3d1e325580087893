// A piece of equipment, as it's saved.
import time { Date }
import ../../share/kinds { Kind }
import ../../share/stages { Stage }
import ./points
import ./repair { Fault, Repair }

// A form shows the message that follows each `where`.
pub type Tag = Text
  where not it.is_blank() and it.char_count() <= 20, "Enter the item's tag, in up to 20 characters."

pub type Model = Text where it.char_count() <= 60, "Keep the make and model to 60 characters."

pub data Details { tag: Tag, kind: Kind, model: Model }

// `repairs` has the oldest first, and only the last of them can still be open.
pub data Item {
  details: Details,
  booked_in_by: Text,
  booked_in_on: Date,
  first_fault: Fault,
  repairs: List<Repair> = [],
  retired_on: Date? = none,
  revision: Int = 0,  // goes up with each change
} where every i in 0..repairs.size - 1 { repairs[i].is_over() }

pub proof fn only_one_repair_is_provisional(item: Item, today: Date) {
  claim every i in 0..item.repairs.size {
    if item.repairs[i].status(today) is :provisional { i == item.repairs.size - 1 }
  }
}

pub fn Item.latest(self) -> Repair? { @repairs.last() }

pub fn Item.with_latest(self, repair: Repair) -> Item {
  require not @repairs.is_empty()

  // Each repair still follows the same ones, and so takes the same offer.
  claim every i in 0..@repairs.size { identical(result.repairs[..i], @repairs[..i]) }

  // These save the proofs of `State.rules` from working out what has changed, once for each rule.
  claim identical(result, Item { ..self, repairs: result.repairs })
  claim result.repairs.size == @repairs.size
    and identical(result.repairs[@repairs.size - 1], repair)
  claim every i in 0..@repairs.size - 1 { identical(result.repairs[i], @repairs[i]) }

  var repairs = copy @repairs
  repairs[repairs.size - 1] = repair
  Item { ..self, repairs }
}

pub fn Item.stage(self) -> Stage {
  if @retired_on is not none { return :retired }
  latest = @repairs.last() else return :needs_repair
  if latest.is_over() { return :needs_repair }
  if latest.has_passed() { :in_use } else { :awaiting_inspection }
}

pub fn Item.stage_began(self) -> Date {
  if @retired_on is some(date) { return date }
  latest = @repairs.last() else return @booked_in_on
  latest.comeback?.date else latest.inspection?.date else latest.date
}

// What the next repair that passes will get. A retired item's offer is held until it's brought
// back.
pub fn Item.offer(self) -> Int {
  claim result == if @retired_on is none { points.offer_after(@repairs) } else { 0 }

  // Points are never offered while the repair that took them is out in use.
  claim if @stage() is :in_use { result == 0 }

  if @retired_on is none { points.ledger(@repairs).offer } else { 0 }
}

// What was wrong when it last came in.
pub fn Item.latest_fault(self) -> Text {
  @repairs.last_where(repair => repair.comeback is not none)?.comeback?.fault else @first_fault
}
