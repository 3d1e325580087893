// How points move among the repairs of one item. They're worked out from its history and never
// saved, so correcting a grade or a return corrects them too.
import ./repair { Repair }
import ./runs { open_run, worth }

// What a repair was awarded: its grade's points, and any that were on offer when it passed.
pub data Award { graded: Int, inherited: Int, is_cancelled: Bool }

pub fn Award.total(self) -> Int { @graded + @inherited }

// There's an award for each repair, in the same order. `offer` is for the next one that passes.
pub data Ledger { awards: List<Award>, offer: Int }

pub fn ledger(repairs: [Repair]) -> Ledger {
  claim result.offer == offer_after(repairs)
  claim result.awards.size == repairs.size
  claim every i in 0..repairs.size { is_due(result.awards[i], repairs[i], repairs[..i]) }

  // A repair is worth its run, up to and including itself.
  claim result.offer == worth(open_run(repairs))
  claim every i in 0..repairs.size {
    if repairs[i].has_passed() {
      result.awards[i].total() == worth(open_run(repairs[..i]) + [repairs[i]])
    }
  }

  // No point is lost or counted twice, and taking on a failed item never costs anyone points.
  claim result.awards.sum(held) + result.offer == repairs.sum(graded_points)
  claim result.offer >= 0

  var awards = List<Award>(), offer = 0
  for repair in repairs {
    award = Award {
      graded: repair.grade()?.points else 0,
      inherited: if repair.has_passed() { offer } else { 0 },
      is_cancelled: repair.is_cancelled(),
    }

    if repair.has_passed() {
      offer = if award.is_cancelled { award.total() } else { 0 }
    }

    awards.push(award)
  }

  Ledger { awards, offer }
}

pub spec fn graded_points(repair: Repair) -> Int {
  if repair.inspection?.verdict is some(:passed(grade)) { grade.points } else { 0 }
}

spec fn held(award: Award) -> Int {
  if award.is_cancelled { 0 } else { award.graded + award.inherited }
}

// All that has been cancelled since the last repair that kept its points.
pub spec fn offer_after(repairs: [Repair]) -> Int {
  claim result >= 0

  last = repairs.last() else return 0
  if last.has_passed() and not last.is_cancelled() { return 0 }
  offer_after(repairs[..repairs.size - 1]) + graded_points(last)
}

spec fn is_due(award: Award, repair: Repair, earlier: [Repair]) -> Bool {
  award.graded == graded_points(repair)
    and award.inherited == (if repair.has_passed() { offer_after(earlier) } else { 0 })
    and award.is_cancelled == repair.is_cancelled()
}
