// What has come of each repair, by the league's rules. This is only for claims, which compare it
// with what people are shown. It's never built, so keep it plain, and apart from the code.
import time { Date }
import ../../share/grades { Grade }
import ./points { added_points, all_added_points, offer_after }
import ./repair { Repair, Status }

// `passed_day` and `safe_day` are days' numbers, and are none unless the repair has passed.
pub spec data Outcome {
  repairer_id: Text,
  status: Status,
  grade: Grade?,
  points: Int,
  inherited: Int,
  passed_day: Int?,
  safe_day: Int?,
}

// There's one for each of an item's repairs, in the same order.
pub spec fn outcomes(repairs: [Repair], today: Date) -> [Outcome] {
  range_list(0, repairs.size).map(i => outcome_at(repairs, i, today))
}

spec fn outcome_at(repairs: [Repair], i: Int, today: Date) -> Outcome {
  require 0 <= i < repairs.size

  repair = repairs[i]
  inherited = if repair.has_passed() { offer_after(repairs[..i]) } else { 0 }
  Outcome {
    repairer_id: repair.repairer_id,
    status: repair.status(today),
    grade: if repair.inspection?.verdict is some(:passed(grade)) { grade } else { none },
    points: added_points(repair, repairs[..i]) + inherited,
    inherited,
    passed_day: if repair.has_passed() and repair.inspection is some(pass) {
      pass.date.day_number()
    } else {
      none
    },
    safe_day: if repair.has_passed() and repair.inspection is some(pass) {
      pass.date.day_number() + 31
    } else {
      none
    },
  }
}

// The points that count for its repairer.
pub spec fn Outcome.held(self) -> Int {
  if @status is :provisional | :secure { @points } else { 0 }
}

pub proof fn no_point_is_lost(repairs: [Repair], today: Date) {
  claim outcomes(repairs, today).sum(it => it.held()) + offer_after(repairs)
    == all_added_points(repairs)

  if repairs.size > 0 {
    last = repairs.size - 1
    no_point_is_lost(repairs[..last], today)
    prove outcomes(repairs, today)
      == outcomes(repairs[..last], today) + [outcome_at(repairs, last, today)]
  }
}
