// These tests break each rule in `State.rules` on purpose. The mutations never do, so nothing else
// would notice if a rule were weakened or removed.
import ./model/item { Details }
import ./model/repair { Repair, came_back, day, inspected, logged_by }

fn is_allowed(
  user_id: Str,
  role: Role,
  before: State,
  on_day: Int = 0,
  make_edit: fn(edit State),
) -> Bool {
  var after = copy before
  var tx = saved_state.fake_tx(user_id, day(on_day).start_of_day(), role.rank())
  make_edit(edit after)
  saved_state.run_rules(before, after, edit tx)
  tx.broken_rule is none
}

fn item_with(repairs: [Repair]) -> Item {
  details = Details { tag: "WC-1", kind: :manual_wheelchair, model: "" }
  Item { details, booked_in_by: "ann", booked_in_on: day(0), first_fault: "Flat tyre", repairs }
}

fn state_with(repairs: [Repair]) -> State {
  var state = State {}
  state.items.insert("1", item_with(repairs))
  state
}

// Whether the rules let someone change an item's repairs from one list to another.
fn may_change(user_id: Str, role: Role, from: [Repair], to: [Repair], on_day: Int = 0) -> Bool {
  before = state_with(from)
  is_allowed(user_id, role, before, on_day, current => current.items.put("1", item_with(to)))
}

fn waiting() -> Repair { logged_by("ann") }
fn passed() -> Repair { inspected(waiting(), :passed(:routine)) }

test "only a coordinator can set someone else's name, or the time zone" {
  expect is_allowed("ann", :volunteer, State {}, current => current.names.put("ann", "Ann"))
  role = each(Role.checker, Role.coordinator)
  expect is_allowed("bo", role, State {}, current => current.names.put("ann", "Ann"))
    == (role is :coordinator)
  expect is_allowed("bo", role, State {}, current => { current.time_zone = "Asia/Tokyo" })
    == (role is :coordinator)
}

test "only its repairer logs, rewords or removes a repair" {
  (user_id, reworded) = (each("ann", "bo"), Repair { ..waiting(), work: "New tube" })
  expect may_change(user_id, :coordinator, [], [waiting()]) == (user_id == "ann")
  expect may_change(user_id, :coordinator, [waiting()], [reworded]) == (user_id == "ann")
  expect may_change(user_id, :coordinator, [waiting()], []) == (user_id == "ann")
  expect not may_change(user_id, :coordinator, [waiting()], [logged_by("bo")])
}

test "an inspected repair isn't reworded or removed" {
  expect not may_change(
    each("ann", "cy"),
    :coordinator,
    [passed()],
    [Repair { ..passed(), work: "New tube" }],
  )
  expect not may_change(each("ann", "cy"), :coordinator, [passed()], [])
}

test "only a checker inspects a repair or records its return" {
  role = each(Role.volunteer, Role.checker)
  expect may_change("cy", role, [waiting()], [passed()]) == (role is :checker)
  expect may_change("cy", role, [passed()], [came_back(passed(), 0)]) == (role is :checker)
}

test "nobody inspects or regrades their own repair, or records or undoes its return" {
  expect not may_change(
    "ann",
    :coordinator,
    [waiting()],
    [inspected(waiting(), :passed(:routine), checker_id: "ann")],
  )
  expect not may_change("ann", :coordinator, [passed()], [inspected(waiting(), :passed(:rebuild))])
  expect not may_change(
    "ann",
    :coordinator,
    [passed()],
    [came_back(passed(), 0, checker_id: "ann")],
  )
  expect not may_change("ann", :coordinator, [came_back(passed(), 0)], [passed()])
}

test "an inspection is in its checker's name, and dated the day it's recorded" {
  expect not may_change("di", :checker, [waiting()], [passed()])
  expect not may_change("cy", :checker, [waiting()], [passed()], on_day: each(-1, 1))
  expect not may_change(
    "cy",
    :checker,
    [passed()],
    [inspected(waiting(), :passed(:routine), on_day: 5)],
    on_day: 5,
  )
}

test "a return is in its checker's name, and dated between the inspection and today" {
  dated = each(-1, 0, 5, 6)
  expect may_change("cy", :checker, [passed()], [came_back(passed(), dated)], on_day: 5)
    == (dated is 0 | 5)
  expect not may_change("di", :checker, [passed()], [came_back(passed(), 0)])
}

test "a secure repair isn't regraded" {
  (today, regraded) = (each(30, 31), inspected(waiting(), :passed(:quick_fix)))
  expect may_change("cy", :checker, [passed()], [each(regraded, waiting())], on_day: today)
    == (today == 30)
}

// Ann's repair came back on day 5, and Bo's took its points on day 6.
fn failed() -> Repair { came_back(passed(), 5) }

fn taken_over() -> Repair {
  inspected(logged_by("bo", on_day: 6), :passed(:tricky), on_day: 6)
}

// Each of these changes what Ann's repair puts on offer.
fn rewritings(checker_id: Str) -> List<Repair> {
  [came_back(inspected(waiting(), :passed(:rebuild)), 5), came_back(passed(), 40, checker_id)]
}

test "a secure repair keeps the points that it took from an offer" {
  (user_id, today) = (each("bo", "cy"), each(36, 37, 90))
  before = state_with([failed(), taken_over()])
  for rewritten in rewritings(user_id) {
    var after = copy before
    after.items.put("1", item_with([rewritten, taken_over()]))
    expect league_rules.keeps_secure_points(before, after, day(today)) == (today == 36)
  }
}

test "a repair doesn't change once another has followed it" {
  (user_id, next) = (each("bo", "cy"), each(logged_by("bo", on_day: 6), taken_over()))
  for rewritten in rewritings(user_id) {
    expect not may_change(user_id, :checker, [failed(), next], [rewritten, next], on_day: 90)
  }
}

test "the logbook is never changed" {
  var before = State {}
  before.logbook.insert("1", Entry { item_id: "1", author_id: "ann", date: day(0), event: :logged })
  expect not is_allowed("ann", :coordinator, before, current => current.logbook.remove("1"))
}
