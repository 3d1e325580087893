// What a run is worth. A run is an item's passed repairs since the last one that kept its points.
// This is only for claims. It's never built, so keep it plain, and apart from the code.
import ./points { graded_points }
import ./repair { Repair }

// The run that the next repair to pass will join.
pub spec fn open_run(repairs: [Repair]) -> [Repair] {
  last = repairs.last() else return []
  earlier = open_run(repairs[..repairs.size - 1])
  if not last.has_passed() { return earlier }
  if last.is_cancelled() { earlier + [last] } else { [] }
}

// Each repairer counts once, at their highest grade.
pub spec fn worth(run: [Repair]) -> Int {
  first = run.first() else return 0
  others = run[1..].filter(it => it.repairer_id != first.repairer_id)
  highest_grade(run, first.repairer_id) + worth(others)
}

// In points, and 0 for someone who has no grade there.
pub spec fn highest_grade(repairs: [Repair], repairer_id: Text) -> Int {
  claim result >= 0

  last = repairs.last() else return 0
  earlier = highest_grade(repairs[..repairs.size - 1], repairer_id)
  if last.repairer_id == repairer_id { max(earlier, graded_points(last)) } else { earlier }
}
