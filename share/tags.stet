// An item's tag is all that ties it to its record, so every spelling of it has to be the same.
import unicode
import ./typed_text { tidied }

// A tag's letters and digits in order, without capitals or full-width forms. Two tags are the same
// if these are.
pub fn key_of(tag: Str) -> Text {
  // Symbols go first, or nfkc would make letters of some, such as ™. An accent stays until it has
  // joined its letter.
  var words = ""
  for char in tidied(tag).chars {
    words.push_char(if unicode.is_word_char(char) { char } else { ' ' })
  }

  var found = ""
  for char in unicode.name_key(unicode.nfkc(words)).chars {
    if unicode.is_letter(char) or unicode.is_digit(char) { found.push_char(char) }
  }

  found
}

// Old tags may have no letter or digit, and that doesn't make them the same.
pub fn keys_match(first: Str, second: Str) -> Bool { not first.is_empty() and first == second }
