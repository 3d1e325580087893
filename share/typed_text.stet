// Tags and names are typed or pasted, and may bring characters that nobody can see.
import unicode

// The text as it reads: nothing invisible, and single spaces between its words.
pub fn tidied(typed: Str) -> Text {
  var visible = ""
  for char in typed.chars {
    is_control = unicode.category(char) is :control and not char.is_space()
    if not is_control and not unicode.is_default_ignorable(char) { visible.push_char(char) }
  }

  unicode.words(visible).join(" ")
}

// Two names match if these are the same. A search looks for one of these in another.
pub fn name_key(name: Str) -> Text { unicode.name_key(tidied(name)) }
