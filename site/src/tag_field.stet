// A field for an item's tag, which suggests items as it's typed.
import text_search
import widgets/combobox { Combobox }
import ../../share/tags
import ../../share/typed_text { name_key }
import ../../src/equipment { ListedItem }
import ./parts { describe }

const most_suggestions = 8

// Old items may have matching tags, and then it takes an exact one to choose between them.
pub type TagMatch = nothing | one(ListedItem) | several(List<Text>)

// `items` has to be all of them, or one item's exact tag could find another.
pub fn look_up(items: [ListedItem], typed: Str) -> TagMatch {
  if items.first_where(item => item.details.tag == typed) is some(exact) { return :one(exact) }
  wanted = tags.key_of(typed)
  alike = items.filter(item => tags.keys_match(item.tag_key, wanted))
  match alike {
    [] => :nothing
    [only] => :one(only)
    else => :several(alike.map(item => Text(item.details.tag)))
  }
}

pub view SeveralMatches(spellings: List<Text>) {
  <p class="alert warning">
    "More than one item has that tag. Enter one of these exactly: {spellings.join(", ")}"
  </p>
}

pub view TagField(edit tag: Text, suggested: List<ListedItem>, ...Combobox) {
  live wanted = name_key(@tag)
  live wanted_key = tags.key_of(@tag)
  live searched = suggested.map(item => {
    (name_key("{item.details.tag} {describe(item.details)}"), copy item)
  })
  live matches = @searched.filter_map(((text, item)) => {
    is_found = text_search.contains(text, @wanted) or tags.keys_match(item.tag_key, @wanted_key)
    if is_found { some(copy item) } else { none }
  })

  <div>
    <label>
      "Tag"
      <Combobox
        text={@tag}
        options={@matches[..min(@matches.size, most_suggestions)]}
        no_options=""
        on.input={@tag = value}
        on.pick={@tag = value.details.tag}
        ...
      >
        view row(item) {
          <strong>{item.details.tag}</strong>
          <span class="muted">" {describe(item.details)}"</span>
        }
      </Combobox>
    </label>
  </div>
}
