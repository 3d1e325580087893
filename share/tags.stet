// An item's tag is all that ties it to its record, so two that read alike have to be the same.
import unicode

// The tag as it reads: nothing invisible, and single spaces between its words.
pub fn tidied(typed: Str) -> Text {
  var visible = ""
  for char in typed.chars {
    is_control = unicode.category(char) is :control and not char.is_space()
    if not is_control and not unicode.is_default_ignorable(char) { visible.push_char(char) }
  }

  unicode.words(visible).join(" ")
}
