// Where an item is in its round between the workshop and its borrowers.
pub table Stage       | label: Str            | tone: Literal {
  needs_repair        | "Needs repair"        | "warning"
  awaiting_inspection | "Awaiting inspection" | "primary"
  in_use              | "In use"              | "success"
}
