// A season. A repair belongs to the one that has the day on which it passed.
import time { Date }
import ../../share/ripening
import ../../share/season_stages { SeasonStage }
import ./declaration { Declaration }

// A form shows the message that follows each `where`.
pub type SeasonName = Text
  where not it.is_blank() and it.char_count() <= 40, "Enter a name of up to 40 characters."

pub type SeasonDay = Date where 2000 <= it.year <= 2099, "Choose a day in the years 2000 to 2099."

// Both days are included.
pub data Season { name: SeasonName, first_day: SeasonDay, last_day: SeasonDay }
  where first_day.day_number() <= last_day.day_number(), "The last day can't be before the first."

pub fn Season.has_day(self, day: Date) -> Bool {
  @first_day.day_number() <= day.day_number() <= @last_day.day_number()
}

pub fn Season.overlaps(self, other: Season) -> Bool {
  claim result == (@has_day(other.first_day) or other.has_day(@first_day))
  claim every day: Date {
    if @has_day(day) and other.has_day(day) { result }
  }

  @first_day.day_number() <= other.last_day.day_number()
    and other.first_day.day_number() <= @last_day.day_number()
}

// The day on which a repair that passed on its last day is safe.
pub fn Season.ready_on(self) -> Date {
  claim result.day_number() == @last_day.day_number() + 31

  ripening.safe_date(@last_day)
}

// Its stage, if it hasn't been declared.
pub fn Season.stage(self, today: Date) -> SeasonStage {
  spec day = today.day_number()
  spec first = @first_day.day_number()
  spec last = @last_day.day_number()
  claim (result is :upcoming) == (day < first)
  claim (result is :running) == (first <= day <= last)
  claim (result is :ripening) == (last < day <= last + 30)
  claim (result is :ready) == (day > last + 30)

  if @has_day(today) { return :running }
  if today.day_number() < @first_day.day_number() { return :upcoming }
  if ripening.is_within_term(@last_day, today) { :ripening } else { :ready }
}

pub data SavedSeason { details: Season, declaration: Declaration? = none }

pub fn SavedSeason.stage(self, today: Date) -> SeasonStage {
  if @declaration is none { @details.stage(today) } else { :final }
}

pub type SeasonEvent = added | changed | removed | declared

// A line in the seasons' logbook. `season` is as the deed left it, or as it was when it was
// removed.
pub data SeasonEntry {
  season_id: Text,
  author_id: Text,
  date: Date,
  event: SeasonEvent,
  season: Season,
}
