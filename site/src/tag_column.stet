// A table's column of tags, in which any spelling of a tag finds its row. A table only searches the
// text in its rows, so a row whose tag matches the search is given a hidden copy of the search.
import fields
import extra/data_table { Column, column }
import ../../share/tags

pub data TagCell { text: Text, matching_search: Text }

pub TagCell is fields.Fields

// For a table whose rows have a field `tag: TagCell`.
pub fn tag_column(label: Str) -> Column {
  column("tag.text", label, also_shows: ["tag.matching_search"])
}

// What's in the table's search box. Its key is worked out once, for all the rows.
pub data TagSearch { typed: Text, tag_key: Text }

pub fn TagSearch.new(typed: Str) -> TagSearch { TagSearch { typed, tag_key: tags.key_of(typed) } }

pub fn TagSearch.cell(self, tag: Str, tag_key: Str) -> TagCell {
  TagCell {
    text: tag,
    matching_search: if tags.keys_match(tag_key, @tag_key) { @typed } else { "" },
  }
}
