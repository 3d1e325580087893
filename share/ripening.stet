// The thirty days. They're counted from the day that a repair passes inspection, which is day 0.
import time { Date }

pub const provisional_days = 30

pub fn days_since(start: Date, day: Date) -> Int { Int(day.day_number()) - Int(start.day_number()) }

// Whether `day` is on or before the thirtieth day.
pub fn is_within_term(passed_on: Date, day: Date) -> Bool {
  claim result == (day.day_number() <= passed_on.day_number() + 30)

  days_since(passed_on, day) <= provisional_days
}

pub fn safe_date(passed_on: Date) -> Date {
  // The date that's shown is the first on which a return does no harm.
  claim every day: Date {
    is_within_term(passed_on, day) == (day.day_number() < result.day_number())
  }

  passed_on.plus_days(provisional_days + 1) else panic("the calendar ends with the year 9999")
}

test "the thirty days run over the end of a month, a leap day and a year" {
  (passed, last, safe) = each(
    ("2027-03-01", "2027-03-31", "2027-04-01"),
    ("2027-02-01", "2027-03-03", "2027-03-04"),
    ("2028-02-01", "2028-03-02", "2028-03-03"),
    ("2027-12-01", "2027-12-31", "2028-01-01"),
  )
  passed_on = Date.parse(passed) else never
  expect "{safe_date(passed_on)}" == safe
  expect is_within_term(passed_on, passed_on)
  expect is_within_term(passed_on, Date.parse(last) else never)
  expect not is_within_term(passed_on, safe_date(passed_on))
}
