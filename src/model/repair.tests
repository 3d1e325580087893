// Days are numbered from 1 March 2027, when a scene starts.
pub fn day(number: Int) -> Date {
  Date.of(2027, 3, 1)?.plus_days(number) else panic("no such day")
}

pub fn logged_by(repairer_id: Str, on_day: Int = 0) -> Repair {
  Repair { repairer_id, date: day(on_day), work: "New tyre" }
}

pub fn inspected(
  repair: Repair,
  verdict: Verdict,
  on_day: Int = 0,
  checker_id: Str = "cy",
) -> Repair {
  Repair { ..repair, inspection: Inspection { checker_id, date: day(on_day), verdict, note: "" } }
}

pub fn came_back(repair: Repair, on_day: Int, checker_id: Str = "cy") -> Repair {
  Repair { ..repair, comeback: Return { checker_id, date: day(on_day), fault: "Flat again" } }
}

test "points ripen from the inspection, and not from when the repair was logged" {
  repair = inspected(logged_by("ann"), :passed(:routine), on_day: 10)
  expect repair.status(day(each(10, 31, 40))) is :provisional
  expect repair.status(day(each(41, 100_000))) is :secure
}

test "a return goes by its own date, whatever the day is now" {
  (repair, today) = (inspected(logged_by("ann"), :passed(:routine)), day(each(-1, 30, 31, 100_000)))
  expect came_back(repair, each(0, 30)).status(today) is :cancelled
  expect came_back(repair, 31).status(today) is :secure
}

test "time doesn't ripen a repair that hasn't passed" {
  expect logged_by("ann").status(day(99)) is :waiting
  expect inspected(logged_by("ann"), :sent_back).status(day(99)) is :sent_back
}
