// Where an item is in its round between the workshop and its borrowers.
pub table Stage       | label: Str            | tone: Literal {
  needs_repair        | "Needs repair"        | "warning"
  awaiting_inspection | "Awaiting inspection" | "hue-1"
  in_use              | "In use"              | "success"
  retired             | "Retired"             | ""
}

pub table Stage.why_no_repair(self) -> Text? {
  :needs_repair        => none
  :awaiting_inspection => "A repair of this item is already waiting for inspection."
  :in_use              => "This item is marked as in use. Ask a checker to record its return first."
  :retired             => "This item has been retired. A checker can bring it back."
}
