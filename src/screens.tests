// The steps that scenes share to work a tab, and to read what it shows.
import test_tabs { BrowserTab, css }
import ./workshop { signed_in }

pub fn sign_in_by_form(tab: BrowserTab, name: Str, password: Str) {
  tab.type("Email", "{name}@example.com")
  tab.type("Password", password)
  tab.click("Sign in")
}

pub fn pick_person(tab: BrowserTab, typed: Str, name: Str) {
  tab.type("Who did it?", typed)
  tab.click(css("[role=option]", text: name))
}

// The text of a table's column, which is counted from 1.
pub fn column_of(tab: BrowserTab, table_class: Str, number: Int) -> List<Text> {
  tab.texts(css(".{table_class} tbody tr > :nth-child({number})"))
}

// Each row's place, name, secure points, provisional points and how many lasted.
pub fn rows_on(tab: BrowserTab) -> List<Text> {
  (places, names) = (tab.texts(css(".league .place")), tab.texts(css(".league .name")))
  (secure, provisional) = (column_of(tab, "league", 3), column_of(tab, "league", 4))
  lasted = column_of(tab, "league", 6)
  List.filled_by(
    names.size,
    i => "{places[i]} {names[i]} {secure[i]}+{provisional[i]}, {lasted[i]}",
  )
}

pub fn picked_on(tab: BrowserTab) -> Text { tab.texts(css(".season-picker > button")).join("") }

pub fn stage_on(tab: BrowserTab) -> Text { tab.texts(css(".season .badge")).join("") }

pub fn pick(tab: BrowserTab, name: Str) {
  tab.click(css(".season-picker > button"))
  tab.click(css(".season-menu a", text: name))
}

pub fn winners_on(tab: BrowserTab) -> List<Text> { tab.texts(css(".winners .name")) }

// The tab is closed, since an open one would ask again each minute of a long wait.
pub fn texts_on(id: Str, part: Str) -> List<Text> {
  tab = signed_in("ann").open_tab("/equipment/{id}")
  found = tab.texts(css(part))
  tab.close()
  found
}

pub fn logbook_lines(id: Str) -> List<Text> { texts_on(id, ".logbook span") }
