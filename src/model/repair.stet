// One repair of an item, with its inspection and its return once it has had them.
import time { Date }
import ../../share/grades { Grade }
import ../../share/ripening

pub type Work = Text
  where not it.is_blank() and it.char_count() <= 1_000,
    "Say what you did, in up to 1,000 characters."

pub type Fault = Text
  where not it.is_blank() and it.char_count() <= 500, "Say what's wrong, in up to 500 characters."

pub type Remark = Text where it.char_count() <= 500, "Keep the note to 500 characters."

pub type Verdict = passed(Grade) | sent_back
pub data Inspection { checker_id: Text, date: Date, verdict: Verdict, note: Remark }
pub data Return { checker_id: Text, date: Date, fault: Fault }

pub data Repair {
  repairer_id: Text,
  date: Date,
  work: Work,
  inspection: Inspection? = none,
  comeback: Return? = none,
} where comeback is none or inspection?.verdict is some(:passed(_))

pub fn Repair.grade(self) -> Grade? {
  if @inspection?.verdict is some(:passed(grade)) { grade } else { none }
}

pub fn Repair.has_passed(self) -> Bool {
  claim result == (@inspection?.verdict is some(:passed(_)))

  @grade() is not none
}

pub fn Repair.passed_on(self) -> Date? {
  claim result == if @inspection?.verdict is some(:passed(_)) { @inspection?.date } else { none }

  if @has_passed() { @inspection?.date } else { none }
}

// Whether the item has needed another repair since this one.
pub fn Repair.is_over(self) -> Bool {
  @inspection?.verdict is some(:sent_back) or (@has_passed() and @comeback is not none)
}

pub fn Repair.is_cancelled(self) -> Bool {
  claim result
    == (@inspection is some(pass)
      and @comeback is some(back)
      and back.date.day_number() <= pass.date.day_number() + 30)

  @passed_on() is some(passed_on)
    and @comeback is some(comeback)
    and ripening.is_within_term(passed_on, comeback.date)
}

pub type Status = waiting | sent_back | provisional | secure | cancelled

// A status is never saved, so nothing has to run at midnight for points to ripen.
pub fn Repair.status(self, today: Date) -> Status {
  claim (result is :waiting) == (@inspection is none)
  claim (result is :sent_back) == (@inspection?.verdict is some(:sent_back))
  claim if @inspection is some(inspection) and inspection.verdict is :passed(_) {
    thirtieth_day = inspection.date.day_number() + 30
    match @comeback {
      some(comeback) => result
        == if comeback.date.day_number() <= thirtieth_day { :cancelled } else { :secure }
      none => result == if today.day_number() <= thirtieth_day { :provisional } else { :secure }
    }
  }

  if @inspection is none { return :waiting }
  passed_on = @passed_on() else return :sent_back
  if @is_cancelled() { return :cancelled }
  if @comeback is none and ripening.is_within_term(passed_on, today) {
    :provisional
  } else {
    :secure
  }
}
