// What a run is worth. A run is an item's passed repairs since the last one that kept its points.
// This is only for claims. It's never built, so keep it plain, and apart from the code.
import ./points { added_points, graded_points, offer_after }
import ./repair { Repair }

// The run that the next repair to pass will join.
pub spec fn open_run(repairs: [Repair]) -> [Repair] {
  last = repairs.last() else return []
  earlier = open_run(repairs[..repairs.size - 1])
  if not last.has_passed() { return earlier }
  if last.is_cancelled() { earlier + [last] } else { [] }
}

// Each repairer counts once, at their highest grade.
pub spec fn worth(run: [Repair]) -> Int {
  first = run.first() else return 0
  others = run[1..].filter(it => it.repairer_id != first.repairer_id)
  highest_grade(run, first.repairer_id) + worth(others)
}

// In points, and 0 for someone who has no grade there.
pub spec fn highest_grade(repairs: [Repair], repairer_id: Text) -> Int {
  claim result >= 0

  last = repairs.last() else return 0
  earlier = highest_grade(repairs[..repairs.size - 1], repairer_id)
  if last.repairer_id == repairer_id { max(earlier, graded_points(last)) } else { earlier }
}

// Failing never pays. However often someone mends an item in one run, their repairs add no more
// than their highest grade. `run` may have repairs that didn't pass among those that did.
pub proof fn nobody_adds_more_than_their_best(earlier: [Repair], run: [Repair], id: Text) {
  require every it in run[..max(run.size - 1, 0)] { it.is_cancelled() or not it.has_passed() }
  claim added_by(id, earlier, run) <= highest_grade(run, id)
  claim if run.last() is some(last) and (last.is_cancelled() or not last.has_passed()) {
    added_by(id, earlier, run) <= highest_grade(open_run(earlier + run), id)
  }

  if run.size > 0 {
    nobody_adds_more_than_their_best(earlier, run[..run.size - 1], id)
  }
}

spec fn added_by(id: Text, earlier: [Repair], run: [Repair]) -> Int {
  last = run.last() else return 0
  rest = run[..run.size - 1]
  added_by(id, earlier, rest)
    + if last.repairer_id == id { added_points(last, earlier + rest) } else { 0 }
}

pub proof fn offer_is_open_run(repairs: [Repair]) {
  claim offer_after(repairs) == worth(open_run(repairs))

  if repairs.last() is some(last) {
    earlier = repairs[..repairs.size - 1]
    offer_is_open_run(earlier)
    adds_the_excess(open_run(earlier), last)
  }
}

pub proof fn adds_the_excess(run: [Repair], next: Repair) {
  claim worth(run + [next])
    == worth(run) + max(graded_points(next) - highest_grade(run, next.repairer_id), 0)

  if run.first() is some(first) and first.repairer_id != next.repairer_id {
    adds_the_excess(run[1..].filter(it => it.repairer_id != first.repairer_id), next)
    best_ignores_others(run, next.repairer_id, first.repairer_id)
  }
}

proof fn best_ignores_others(run: [Repair], id: Text, other_id: Text) {
  require id != other_id
  claim highest_grade(run.filter(it => it.repairer_id != other_id), id) == highest_grade(run, id)

  if run.size > 0 { best_ignores_others(run[..run.size - 1], id, other_id) }
}
