import ./repair { day }

pub fn days(name: SeasonName, first: Int, last: Int) -> Season {
  Season { name, first_day: day(first), last_day: day(last) }
}

// These run from 1 to 31 March, and from 1 April to 30 June.
pub fn round_1() -> Season { days("Round 1", 0, 30) }
pub fn round_2() -> Season { days("Round 2", 31, 121) }

test "a season runs through its last day, and ripens for thirty more" {
  (today, expected) = each(
    (-1, SeasonStage.upcoming),
    (0, SeasonStage.running),
    (30, SeasonStage.running),
    (31, SeasonStage.ripening),
    (60, SeasonStage.ripening),
    (61, SeasonStage.ready),
    (100_000, SeasonStage.ready),
  )
  expect round_1().stage(day(today)) == expected
  expect "{round_1().ready_on()}" == "2027-05-01"
}

test "the latest possible season is ready in the next century" {
  last_day = Date.of(2099, 12, 31) else never
  expect "{Season { name: "Last", first_day: last_day, last_day }.ready_on()}" == "2100-01-31"
}
