// A field for an item's tag, which suggests items as it's typed.
import text_search
import unicode
import widgets/combobox { Combobox }
import ../../share/tags
import ../../src/equipment { ListedItem }
import ./parts { describe }

const most_suggestions = 8

pub fn item_with_tag(items: [ListedItem], tag: Str) -> ListedItem? {
  wanted = unicode.name_key(tags.tidied(tag))
  items.first_where(item => unicode.name_key(tags.tidied(item.details.tag)) == wanted)
}

pub view TagField(edit tag: Text, suggested: List<ListedItem>, ...Combobox) {
  live wanted = tags.tidied(@tag)
  live matches = suggested.filter(
    item => text_search.contains("{item.details.tag} {describe(item.details)}", @wanted)
  )

  <div>
    <label>
      "Tag"
      <Combobox
        text={@tag}
        options={@matches[..min(@matches.size, most_suggestions)]}
        no_options=""
        on.input={@tag = value}
        on.pick={@tag = value.details.tag}
        ...
      >
        view row(item) {
          <strong>{item.details.tag}</strong>
          <span class="muted">" {describe(item.details)}"</span>
        }
      </Combobox>
    </label>
  </div>
}
