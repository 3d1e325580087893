// What can be typed or pasted into a tag or a name without changing how it reads.

pub table Unseen     | text: Str {
  nothing            | ""
  zero_width_space   | "\u{200b}"
  joiner             | "\u{200d}"
  word_joiner        | "\u{2060}"
  byte_order_mark    | "\u{feff}"
  soft_hyphen        | "\u{ad}"
  direction_mark     | "\u{200e}"
  direction_override | "\u{202d}"
  variation_selector | "\u{fe0f}"
  filler             | "\u{3164}"
  control            | "\u{1}"
}

pub table Gap | text: Str {
  space       | " "
  double      | "  "
  no_break    | "\u{a0}"
  thin        | "\u{2009}"
  tab         | "\t"
  new_line    | "\n"
}
