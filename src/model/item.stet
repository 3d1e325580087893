// A piece of equipment, as it's saved.
import ../../share/kinds { Kind }

// A form shows the message that follows each `where`.
pub type Tag = Text
  where not it.is_blank() and it.char_count() <= 20, "Enter the item's tag, in up to 20 characters."

pub type Model = Text where it.char_count() <= 60, "Keep the make and model to 60 characters."

pub type Fault = Text
  where not it.is_blank() and it.char_count() <= 500, "Say what's wrong, in up to 500 characters."

pub data Details { tag: Tag, kind: Kind, model: Model }

pub data Item { details: Details, booked_in_by: Text, first_fault: Fault }
