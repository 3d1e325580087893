// What bars a move. A checker may not do these things to their own repair, so once they've done one
// to someone else's, that repair isn't moved to them. Otherwise they could move theirs away, judge
// it and take it back. Both access.stet and `State.rules` rely on this, and it's only tested.
import ./state { State }
import ./trails

pub type Ruling = regraded | undid_inspection | undid_return | changed_tag

// The first that this person has made on the item's latest repair, if any.
pub fn first_by(db: State, id: Str, checker_id: Str) -> Ruling? {
  var earlier = trails.of_item(db, id)
  latest = try earlier.pop()
  follows_a_pass = earlier.any(trail => trail.passed_as() is not none)

  var rulings = List<Ruling>(), has_passed = false, is_their_inspection = false
  for entry in latest.entries {
    is_theirs = entry.author_id == checker_id
    match entry.event {
      :inspected(verdict) => {
        has_passed = verdict is :passed(_)
        is_their_inspection = is_theirs
      }
      :inspection_undone => {
        has_passed = false
        rulings.retain(ruling => ruling is not :regraded)  // The grade has gone with it.
        if is_theirs and not is_their_inspection { rulings.push(:undid_inspection) }
      }
      :regraded(_) if is_theirs => rulings.push(:regraded)
      :return_undone if is_theirs => rulings.push(:undid_return)
      :retagged if is_theirs and (has_passed or follows_a_pass) => rulings.push(:changed_tag)
      else => {}
    }
  }

  rulings.first()
}
