// How points move among the repairs of one item. They're worked out from its history and never
// saved, so correcting a grade or a return corrects them too.
import ./repair { Repair }
import ./runs { highest_grade, open_run, worth }

// What a repair was awarded: what its grade added, and all that was on offer when it passed.
// `own_best` is its repairer's highest grade in that offer, which the new grade has to beat.
pub data Award { added: Int, inherited: Int, own_best: Int, is_cancelled: Bool }

pub fn Award.total(self) -> Int { @added + @inherited }

// There's an award for each repair, in the same order. `offer` is for the next one that passes.
pub data Ledger { awards: List<Award>, offer: Int }

pub fn ledger(repairs: [Repair]) -> Ledger {
  claim result.offer == offer_after(repairs)
  claim result.awards.size == repairs.size
  claim every i in 0..repairs.size { is_due(result.awards[i], repairs[i], repairs[..i]) }

  // A repair is worth its run, up to and including itself.
  claim result.offer == worth(open_run(repairs))
  claim every i in 0..repairs.size {
    if repairs[i].has_passed() {
      result.awards[i].total() == worth(open_run(repairs[..i]) + [repairs[i]])
    }
  }

  // No point is lost or counted twice, and taking on a failed item never costs anyone points.
  claim result.awards.sum(held) + result.offer == all_added_points(repairs)
  claim result.offer >= 0

  var awards = List<Award>(), offer = 0, bests = Map<Text, Int>()
  for at, repair in repairs {
    invariant every id: Text {
      (bests.get(id) else 0) == highest_grade(open_run(repairs[..at]), id)
    }

    (graded, own_best) = (repair.grade()?.points else 0, bests.get(repair.repairer_id) else 0)
    award = Award {
      added: max(graded - own_best, 0),
      inherited: if repair.has_passed() { offer } else { 0 },
      own_best,
      is_cancelled: repair.is_cancelled(),
    }

    if award.is_cancelled {
      offer = award.total()
      bests[repair.repairer_id] = max(graded, own_best)
    } else if repair.has_passed() {
      offer = 0
      bests.clear()
    }

    awards.push(award)
  }

  proof runs.offer_is_open_run(repairs)
  prove every i in 0..repairs.size {
    offer_after(repairs[..i]) + added_points(repairs[i], repairs[..i])
      == worth(open_run(repairs[..i]) + [repairs[i]])
  } by {
    runs.offer_is_open_run(repairs[..i])
    runs.adds_the_excess(open_run(repairs[..i]), repairs[i])
  }

  Ledger { awards, offer }
}

pub spec fn graded_points(repair: Repair) -> Int {
  if repair.inspection?.verdict is some(:passed(grade)) { grade.points } else { 0 }
}

// A grade adds only its excess over its repairer's best in the run.
pub spec fn added_points(repair: Repair, earlier: [Repair]) -> Int {
  max(graded_points(repair) - highest_grade(open_run(earlier), repair.repairer_id), 0)
}

pub spec fn all_added_points(repairs: [Repair]) -> Int {
  last = repairs.last() else return 0
  earlier = repairs[..repairs.size - 1]
  all_added_points(earlier) + added_points(last, earlier)
}

spec fn held(award: Award) -> Int {
  if award.is_cancelled { 0 } else { award.added + award.inherited }
}

// All that has been added since the last repair that kept its points.
pub spec fn offer_after(repairs: [Repair]) -> Int {
  claim result >= 0

  last = repairs.last() else return 0
  if last.has_passed() and not last.is_cancelled() { return 0 }
  earlier = repairs[..repairs.size - 1]
  offer_after(earlier) + added_points(last, earlier)
}

spec fn is_due(award: Award, repair: Repair, earlier: [Repair]) -> Bool {
  award.added == added_points(repair, earlier)
    and award.inherited == (if repair.has_passed() { offer_after(earlier) } else { 0 })
    and award.own_best == highest_grade(open_run(earlier), repair.repairer_id)
    and award.is_cancelled == repair.is_cancelled()
}
