// These tests break each rule in `State.rules` on purpose. The mutations never do, so nothing else
// would notice if a rule were weakened or removed. Each names the rule that has to refuse it, since
// otherwise one rule could hide the loss of another.
import ./model/declaration { Declaration }
import ./model/item { Details }
import ./model/repair { Inspection, Repair, came_back, day, inspected, logged_by }
import ./model/score { Score }
import ./model/season { days, round_1 }

// The name of the first rule that an edit breaks, or none if it's allowed.
fn broken_by(
  user_id: Str,
  role: Role,
  before: State,
  on_day: Int = 0,
  make_edit: fn(edit State, edit saved_state.Tx),
) -> Text? {
  var after = copy before
  var tx = saved_state.fake_tx(user_id, day(on_day).start_of_day(), role.rank())
  make_edit(edit after, edit tx)
  saved_state.run_rules(before, after, edit tx)
  tx.broken_rule.map(rule => "{rule.text()}")
}

fn item_with(repairs: [Repair]) -> Item {
  details = Details { tag: "WC-1", kind: :manual_wheelchair, model: "" }
  Item { details, booked_in_by: "ann", booked_in_on: day(0), first_fault: "Flat tyre", repairs }
}

fn tagged(tag: item.Tag) -> Item {
  Item { ..item_with([]), details: Details { ..item_with([]).details, tag } }
}

fn state_with(repairs: [Repair]) -> State {
  var state = State {}
  state.items.insert("1", item_with(repairs))
  state
}

// The rule that someone breaks by changing an item's repairs from one list to another.
fn changing(
  from: [Repair],
  to: [Repair],
  user_id: Str = "cy",
  role: Role = :coordinator,
  on_day: Int = 0,
  event: Event = :logged,
) -> Text? {
  broken_by(user_id, role, state_with(from), on_day, (db, tx) => {
    db.save_item(edit tx, "1", item_with(to), event)
  })
}

fn unless(is_allowed: Bool, rule: Str) -> Text? {
  if is_allowed { none } else { Text(rule) }
}

fn waiting() -> Repair { logged_by("ann") }
fn passed() -> Repair { inspected(waiting(), :passed(:routine)) }
fn sent_back() -> Repair { inspected(waiting(), :sent_back) }
fn regraded() -> Repair { inspected(waiting(), :passed(:rebuild)) }

test "only a coordinator can set someone else's name, or the time zone" {
  expect broken_by("ann", :volunteer, State {}, (db, _) => db.names.put("ann", "Ann")) is none
  role = each(Role.checker, Role.coordinator)
  expect broken_by("bo", role, State {}, (db, _) => db.names.put("ann", "Ann"))
    == unless(role is :coordinator, "only a coordinator can set someone else's name")
  expect broken_by("bo", role, State {}, (db, _) => { db.time_zone = "Asia/Tokyo" })
    == unless(role is :coordinator, "only a coordinator sets the time zone")
}

test "a new or changed name matches no other account's" {
  var before = State {}
  before.names.insert("ann", "Ann")
  before.names.insert("bo", "Bo")
  (id, name) = (each("ann", "bo", "new"), each("Ann", " ANN\u{200b}", "Ann B"))
  expect broken_by("cy", :coordinator, before, (db, _) => db.names.put(id, name))
    == unless(id == "ann" or name == "Ann B", "a new or changed name matches no other account's")
}

const own_work = "only its repairer logs, rewords or removes a repair, and not once it's inspected"

test "only its repairer logs, rewords or removes a repair" {
  (user_id, reworded) = (each("ann", "bo"), Repair { ..waiting(), work: "New tube" })
  expected = unless(user_id == "ann", own_work)
  expect changing([], [waiting()], user_id) == expected
  expect changing([waiting()], [reworded], user_id) == expected
  expect changing([waiting()], [], user_id) == expected
  expect changing([waiting()], [Repair { ..reworded, repairer_id: "bo" }], user_id) == own_work
}

test "an inspected repair isn't reworded or removed" {
  user_id = each("ann", "cy")
  expect changing([passed()], [Repair { ..passed(), work: "New tube" }], user_id) == own_work
  expect changing([passed()], [], user_id) == own_work
}

fn with_names(take state: State) -> State {
  var named = state
  for id in ["ann", "bo", "cy", "di"] { named.names.insert(id, id) }
  named
}

// Moves the latest repair of item 1, with none of the mutation's checks.
fn move_latest(edit db: State, edit tx: saved_state.Tx, to_id: Str) {
  item = db.items.get("1") else never
  repair = item.latest() else never
  moved = item.with_latest(Repair { ..repair, repairer_id: to_id })
  db.save_item(edit tx, "1", moved, :moved(repair.repairer_id, to_id))
}

test "only a checker moves a repair, and only while it's awaiting inspection or provisional" {
  rule = "only a checker moves a repair, and only while it's awaiting inspection or provisional"
  (user_id, role) = (each("ann", "bo", "cy"), each(Role.volunteer, Role.checker))
  (repair, today, is_open) = each(
    (waiting(), 99, true),
    (passed(), 30, true),
    (passed(), 31, false),
    (sent_back(), 0, false),
    (failed(), 5, false),
  )
  expect broken_by(user_id, role, with_names(state_with([repair])), today, (db, tx) => {
    move_latest(edit db, edit tx, "bo")
  }) == unless(role is :checker and is_open, rule)
}

test "a repair isn't moved to a checker who has judged it" {
  var before = with_names(state_with([regraded()]))
  di_did: List<(Text, Event)> = each(
    [("di", :regraded(:rebuild))],
    [("di", :retagged)],
    [("cy", :returned(day(0))), ("di", :return_undone)],
    [("di", :inspection_undone), ("cy", :inspected(:passed(:rebuild)))],
  )
  first: List<(Text, Event)> = [("ann", :logged), ("cy", :inspected(:passed(:routine)))]
  for i, (author_id, event) in first + di_did {
    before.logbook.insert("{i}", Entry { item_id: "1", author_id, date: day(0), event })
  }

  to_id = each("bo", "cy", "di")
  expect broken_by("cy", :checker, before, (db, tx) => move_latest(edit db, edit tx, to_id))
    == unless(to_id == "bo", "a repair isn't moved to a checker who has judged it")
}

test "a move changes who did one repair, and nothing else" {
  var before = with_names(state_with([waiting()]))
  before.items.insert("2", tagged("WC-2"))
  extra = each("nothing", "item", "verdict", "another item", "name", "time zone")
  broken = broken_by("cy", :coordinator, before, (db, tx) => {
    move_latest(edit db, edit tx, "bo")
    item = db.items.get("1") else never
    match extra {
      "item" => db.items.put("1", Item { ..item, first_fault: "Bent axle" })
      "verdict" => db.items.put("1", item.with_latest(inspected(logged_by("bo"), :sent_back)))
      "another item" => db.save_item(edit tx, "2", tagged("WC-3"), :details_changed)
      "name" => db.names.put("bo", "Bo B")
      "time zone" => db.time_zone = "Asia/Tokyo"
      else => {}
    }
  })

  expect broken == unless(extra == "nothing", "a move changes who did one repair, and nothing else")
}

test "each move adds an entry that says from whom and to whom" {
  event: Event =
    each(:moved("ann", "bo"), :moved("bo", "ann"), :moved("di", "bo"), :moved("ann", "di"), :logged)
  expect broken_by("cy", :checker, with_names(state_with([waiting()])), (db, tx) => {
    db.save_item(edit tx, "1", item_with([logged_by("bo")]), event)
  })
    == unless(
      event == :moved("ann", "bo"),
      "each move adds an entry that says from whom and to whom",
    )
}

test "whoever a repair is moved to has a name, and always will" {
  rule = "whoever a repair is moved to has a name, and always will"
  var before = with_names(state_with([waiting()]))
  expect broken_by("cy", :checker, before, (db, tx) => move_latest(edit db, edit tx, "ed")) == rule

  entry = Entry { item_id: "1", author_id: "cy", date: day(0), event: :moved("ann", "bo") }
  before.logbook.insert("1", entry)
  id = each("bo", "di")
  expect broken_by("cy", :coordinator, before, (db, _) => db.names.remove(id))
    == unless(id == "di", rule)
}

test "once a repair has been moved to someone, nobody else gives them a different name" {
  var before = with_names(State {})
  entry = Entry { item_id: "1", author_id: "cy", date: day(0), event: :moved("ann", "bo") }
  before.logbook.insert("1", entry)
  (user_id, id, is_respelling) = (each("bo", "cy"), each("bo", "di"), each(false, true))
  name: UserName = if is_respelling { " {id.upper_ascii()}" } else { "Fay" }
  expect broken_by(user_id, :coordinator, before, (db, _) => db.names.put(id, name)) == unless(
    id == "di" or user_id == "bo" or is_respelling,
    "once a repair has been moved to someone, nobody else gives them a different name",
  )
}

const fair_judging = "only a checker inspects a repair or records its return, and never their own"

test "only a checker inspects a repair or records its return" {
  role = each(Role.volunteer, Role.checker)
  expected = unless(role is :checker, fair_judging)
  expect changing([waiting()], [passed()], "cy", role) == expected
  expect changing([passed()], [came_back(passed(), 0)], "cy", role) == expected
}

test "nobody inspects or regrades their own repair, or records or undoes its return" {
  self_passed = inspected(waiting(), :passed(:routine), checker_id: "ann")
  expect changing([waiting()], [self_passed], "ann") == fair_judging
  expect changing([passed()], [regraded()], "ann") == fair_judging
  expect changing([passed()], [came_back(passed(), 0, checker_id: "ann")], "ann") == fair_judging
  expect changing([came_back(passed(), 0)], [passed()], "ann") == fair_judging
}

test "an inspection is in its checker's name, and dated the day it's recorded" {
  rule = "an inspection is in its checker's name, and dated the day it's recorded"
  expect changing([waiting()], [passed()], "di") == rule
  expect changing([waiting()], [passed()], on_day: each(-1, 1)) == rule
  redated = inspected(waiting(), :passed(:routine), on_day: 5)
  expect changing([passed()], [redated], on_day: 5) == rule
}

test "a return is in its checker's name, and dated between the inspection and today" {
  rule = "a return is in its checker's name, and dated between the inspection and today"
  dated = each(-1, 0, 5, 6)
  expect changing([passed()], [came_back(passed(), dated)], on_day: 5)
    == unless(dated is 0 | 5, rule)
  expect changing([passed()], [came_back(passed(), 0)], "di") == rule
}

test "a secure repair isn't regraded" {
  expect changing([passed()], [regraded()], on_day: 30) is none
  expect changing([passed()], [each(regraded(), waiting())], on_day: 31)
    == "a secure repair isn't regraded or removed"
}

test "a change of time zone doesn't turn the date back once an item is booked in" {
  rule = "a change of time zone doesn't turn the date back once an item is booked in"
  (today, zone) = (each(0, 1, 30, 31, 32), each("Pacific/Honolulu", "Asia/Tokyo"))
  before = each(State {}, state_with([]), state_with([passed()]), state_with([failed()]))
  expect broken_by("cy", :coordinator, before, today, (db, _) => { db.time_zone = zone })
    == unless(before.items.size() == 0 or zone == "Asia/Tokyo", rule)
}

test "an inspection is only undone on the day it was made" {
  today = each(-1, 0, 1, 29, 30)
  expect changing(
    [each(passed(), sent_back())],
    [waiting()],
    on_day: today,
    event: :inspection_undone,
  ) == unless(today == 0, "an inspection is only undone on the day it was made")
}

test "an inspection only changes its grade, and only while the points are provisional" {
  rule = "an inspection only changes its grade, and only while the points are provisional"
  expect changing([sent_back()], [passed()], on_day: each(0, 60)) == rule
  expect changing([passed()], [sent_back()], on_day: 29) == rule
  expect changing([failed()], [came_back(regraded(), 5)], on_day: 5) == rule
  inspection = Inspection { ..(passed().inspection else never), note: "Well done" }
  expect changing([passed()], [Repair { ..passed(), inspection }], "di") == rule
}

// Ann's repair came back on day 5, and Bo's took its points on day 6, so his are safe on day 37.
fn failed() -> Repair { came_back(passed(), 5) }

fn taken_over() -> Repair {
  inspected(logged_by("bo", on_day: 6), :passed(:tricky), on_day: 6)
}

// Each of these changes what Ann's repair puts on offer.
fn rewritings(checker_id: Str) -> List<Repair> {
  [came_back(regraded(), 5), came_back(passed(), 35, checker_id)]
}

test "a secure repair keeps the points that it took from an offer" {
  (user_id, today) = (each("bo", "cy"), each(37, 90))
  for rewritten in rewritings(user_id) {
    expect changing([failed(), taken_over()], [rewritten, taken_over()], user_id, on_day: today)
      == "a secure repair's points stay the same, including any that it took from an offer"
  }
}

test "a repair doesn't change once another has followed it" {
  (user_id, next) = (each("bo", "cy"), each(logged_by("bo", on_day: 6), taken_over()))
  for rewritten in rewritings(user_id) {
    expect changing([failed(), next], [rewritten, next], user_id, on_day: 36)
      == "a repair doesn't change once another has followed it"
  }
}

// The rule that someone breaks by giving an item with these repairs another tag.
fn retagging(repairs: [Repair], user_id: Str, role: Role, event: Event = :retagged) -> Text? {
  item = item_with(repairs)
  retagged = Item { ..item, details: Details { ..item.details, tag: "WC-2" } }
  broken_by(user_id, role, state_with(repairs), (db, tx) => {
    db.save_item(edit tx, "1", retagged, event)
  })
}

test "once a repair has passed, only a checker who didn't do the latest one changes the tag" {
  rule = "once a repair has passed, only a checker who didn't do the latest one changes the tag"
  expect retagging([sent_back(), waiting()], "ann", :volunteer) is none
  histories: List<List<Repair>> = [[passed()], [failed()], [failed(), waiting()]]
  for repairs in histories {
    expect retagging(repairs, "ann", :coordinator) == rule
    expect retagging(repairs, "bo", :volunteer) == rule
    expect retagging(repairs, "cy", :checker) is none
  }
}

test "a new or changed tag has a letter or digit, and matches no other item's" {
  rule = "a new or changed tag has a letter or digit, and matches no other item's"
  var before = state_with([])
  before.items.insert("2", tagged("WC-2"))
  (id, tag) = (each("2", "new"), each("WC-1", "wc1", "---", "WC-3"))
  expect broken_by("cy", :checker, before, (db, tx) => {
    db.save_item(edit tx, id, tagged(tag), :retagged)
  }) == unless(tag == "WC-3", rule)
}

test "only a checker retires an item or brings it back, and only one that needs repair is retired" {
  rule =
    "only a checker retires an item or brings it back, and only one that needs repair is retired"
  role = each(Role.volunteer, Role.checker)
  (repair, needs_repair) =
    each((waiting(), false), (passed(), false), (sent_back(), true), (failed(), true))
  (open, retired) = (item_with([repair]), Item { ..item_with([repair]), retired_on: day(0) })
  var db = state_with([repair])
  expect broken_by("cy", role, db, (after, tx) => after.save_item(edit tx, "1", retired, :retired))
    == unless(role is :checker and needs_repair, rule)

  db.items.put("1", retired)
  expect broken_by(
    "cy",
    role,
    db,
    (after, tx) => after.save_item(edit tx, "1", open, :brought_back),
  ) == unless(role is :checker, rule)
}

test "the logbook is never changed" {
  var before = State {}
  entry = Entry { item_id: "1", author_id: "ann", date: day(0), event: :logged }
  before.logbook.insert("1", entry)
  rule = "the logbook is never changed"
  expect broken_by("ann", :coordinator, before, (db, _) => db.logbook.remove("1")) == rule
  edited = Entry { ..entry, event: :reworded }
  expect broken_by("ann", :coordinator, before, (db, _) => db.logbook.put("1", edited)) == rule
}

test "each change to an item adds an entry to its logbook" {
  (before, rule) = (state_with([]), "each change to an item adds an entry to its logbook")
  (id, item) = each(("1", tagged("WC-1")), ("new", tagged("WC-2")))
  mended = Item { ..item, repairs: [waiting()], revision: 1 }
  expect broken_by("ann", :coordinator, before, (db, _) => db.items.put(id, mended)) == rule
  expect broken_by("ann", :coordinator, before, (db, _) => db.items.remove("1")) == rule

  logged_for_another_item = broken_by("ann", :coordinator, before, (db, tx) => {
    db.items.put(id, mended)
    db.save_item(edit tx, "other", tagged("WC-3"), :booked_in)
  })

  expect logged_for_another_item == rule
}

test "undoing an inspection or a return, or changing a tag, adds an entry that says so" {
  rule = "undoing an inspection or a return, or changing a tag, adds an entry that says so"
  event: Event = each(:inspection_undone, :return_undone, :retagged, :details_changed)
  expect changing([each(passed(), sent_back())], [waiting()], event: event)
    == unless(event is :inspection_undone, rule)
  expect changing([failed()], [passed()], event: event) == unless(event is :return_undone, rule)
  expect retagging([passed()], "cy", :checker, event) == unless(event is :retagged, rule)
}

test "a logbook entry is in its author's name, and dated today" {
  (author_id, dated) = (each("ann", "bo"), each(-1, 0, 1))
  entry = Entry { item_id: "1", author_id, date: day(dated), event: :logged }
  expect broken_by("ann", :coordinator, state_with([]), (db, _) => db.logbook.insert("1", entry))
    == unless(
      author_id == "ann" and dated == 0,
      "a logbook entry is in its author's name, and dated today",
    )
}

test "nobody makes more than 500 counted changes in a day" {
  (made, user_id, today) = (each(499, 500, 600), each("ann", "bo"), each(0, 1))
  (event, is_counted) = each((Event.withdrawn, true), (Event.retired, false))
  var before = State {}
  for i in 0..made {
    before.logbook.insert("{i}", Entry {
      item_id: "1",
      author_id: "ann",
      date: day(0),
      event: :logged,
    })
  }

  entry = Entry { item_id: "1", author_id: user_id, date: day(today), event }
  expect broken_by(user_id, :coordinator, before, today, (db, _) => db.logbook.insert("new", entry))
    == unless(
      made < 500 or user_id == "bo" or today == 1 or not is_counted,
      "nobody makes more than 500 counted changes in a day",
    )
}

test "each change to an item gives it another revision" {
  broken = broken_by("ann", :coordinator, state_with([]), (db, tx) => {
    db.save_item(edit tx, "1", item_with([waiting()]), :logged)
    db.items.put("1", item_with([waiting()]))
  })

  expect broken == "each change to an item gives it another revision"
}

fn with_round_1() -> State {
  var state = state_with([])
  state.seasons.insert("1", SavedSeason { details: round_1() })
  state
}

// The rule that someone breaks by saving this season beside Round 1, or in its place.
fn setting(id: Str, season: Season, role: Role = :coordinator) -> Text? {
  broken_by("cy", role, with_round_1(), (db, tx) => {
    db.seasons.put(id, SavedSeason { details: season })
    db.log_season(edit tx, id, season, :changed)
  })
}

test "only a coordinator changes a season" {
  role = each(Role.checker, Role.coordinator)
  expected = unless(role is :coordinator, "only a coordinator changes a season")
  expect setting(each("1", "new"), days("July", 122, 152), role) == expected
  expect broken_by("cy", role, with_round_1(), (db, tx) => {
    db.seasons.remove("1")
    db.log_season(edit tx, "1", round_1(), :removed)
  }) == expected
}

test "a change to a season changes no item" {
  expect broken_by("ann", :coordinator, state_with([]), (db, tx) => {
    db.seasons.put("1", SavedSeason { details: round_1() })
    db.log_season(edit tx, "1", round_1(), :added)
    db.save_item(edit tx, "1", item_with([waiting()]), :logged)
  }) == "a change to a season changes no item"
}

fn declared(author_id: Str, on_day: Int, secure: Int = 20) -> SavedSeason {
  total = Score { secure }
  declaration = Declaration { author_id, date: day(on_day), rows: [], total, secure_repairs: [] }
  SavedSeason { details: round_1(), declaration }
}

test "a declared season is never changed or removed" {
  var before = State {}
  before.seasons.insert("1", declared("cy", 61))
  replacement = each(
    none,
    some(SavedSeason { details: round_1() }),
    some(declared("cy", 61, secure: 0)),
    some(SavedSeason { ..declared("cy", 61), details: days("Round one", 0, 30) }),
  )
  expect broken_by("cy", :coordinator, before, on_day: 61, (db, tx) => {
    if replacement is some(season) { db.seasons.put("1", season) } else { db.seasons.remove("1") }
    db.log_season(edit tx, "1", replacement?.details else round_1(), :changed)
  }) == "a declared season is never changed or removed"
}

test "a declaration is in its author's name, dated today and over thirty days after the last day" {
  rule =
    "a declaration is in its author's name, dated today and over thirty days after the last day"
  (author_id, dated, today) = (each("cy", "di"), each(60, 61, 62), each(60, 61))
  expect broken_by("cy", :coordinator, each(State {}, with_round_1()), today, (db, tx) => {
    db.seasons.put("1", declared(author_id, dated))
    db.log_season(edit tx, "1", round_1(), :declared)
  }) == unless(author_id == "cy" and dated == 61 and today == 61, rule)
}

test "no two seasons share a day" {
  (first, last, is_apart) = each(
    (-9, -1, true),
    (-9, 0, false),
    (5, 5, false),
    (-9, 40, false),
    (30, 40, false),
    (31, 40, true),
  )
  expect setting("new", days("Spring", first, last))
    == unless(is_apart, "no two seasons share a day")
  expect setting("1", days("Spring", first, last)) is none
}

test "a season's name matches no other season's" {
  (id, name) = (each("1", "new"), each(" ROUND  1", "Round 10"))
  expect setting(id, days(name, 40, 50))
    == unless(id == "1" or name == "Round 10", "a season's name matches no other season's")
}

test "each change to a season adds an entry with its name and dates" {
  rule = "each change to a season adds an entry with its name and dates"
  expect broken_by("cy", :coordinator, with_round_1(), (db, _) => db.seasons.remove("1")) == rule

  shorter = days("Round 1", 0, 9)
  (logged_id, logged) = each(("1", round_1()), ("other", shorter))
  expect broken_by("cy", :coordinator, with_round_1(), (db, tx) => {
    db.seasons.put("1", SavedSeason { details: shorter })
    db.log_season(edit tx, logged_id, logged, :changed)
  }) == rule
}

test "a season's entry is in its author's name, dated today and never changed" {
  rule = "a season's entry is in its author's name, dated today and never changed"
  (id, author_id, dated) = (each("1", "new"), each("cy", "di"), each(-1, 0, 1))
  entry = SeasonEntry {
    season_id: "1",
    author_id,
    date: day(dated),
    event: :changed,
    season: round_1(),
  }

  var before = with_round_1()
  before.season_logbook.insert("1", SeasonEntry { ..entry, event: :added })
  expect broken_by("cy", :coordinator, before, (db, _) => db.season_logbook.put(id, entry))
    == unless(id == "new" and author_id == "cy" and dated == 0, rule)
  expect broken_by("cy", :coordinator, before, (db, _) => db.season_logbook.remove("1")) == rule
}
