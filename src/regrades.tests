// A repair's card puts each grade under the checker who gave it.
import test_tabs { css }
import server/scenarios
import ../share/grades { Grade }
import ./main { play }
import ./workshop {
  checker, joined, look_at, mend, mend_new, pass_as, regrade_as, return_as, send_back_as,
  undo_inspection, undo_return, wait_days, withdraw_repair,
}

test "a card has the pass as it was given, and then the latest regrade" with scenarios, test_tabs {
  play(() => {
    (ann, cy, di) = (joined("ann"), checker("cy"), checker("di"))
    id = mend_new(ann, "WC-1")
    pass_as(cy, id, :quick_fix)
    wait_days(2)
    regrade_as(di, id, :tricky)
    wait_days(1)
    regrade_as(di, id, :rebuild)

    tab = ann.open_tab("/equipment/{id}")
    expect tab.texts(css(".findings p")) == [
      "Passed as Quick fix by cy on Mar 1, 2027.",
      "Regraded by di on Mar 4, 2027. Rebuild: 40 points.",
      "Day 3 of 30. Safe on Apr 1, 2027.",
    ]
    expect tab.texts(css(".repair .points")) == ["40 points"]
  })
}

test "a pass that was undone and withdrawn leaves no mark on the repair before it"
    with scenarios, test_tabs {
  play(() => {
    (ann, cy, di) = (joined("ann"), checker("cy"), checker("di"))
    id = mend_new(ann, "WC-1")
    pass_as(cy, id, :quick_fix)
    return_as(cy, id, 0)
    mend(ann, id)
    pass_as(cy, id, :tricky)
    undo_inspection(cy, id)
    withdraw_repair(ann, id)
    undo_return(cy, id)
    regrade_as(di, id, :routine)
    expect ann.open_tab("/equipment/{id}").texts(css(".findings p"))[..2] == [
      "Passed as Quick fix by cy on Mar 1, 2027.",
      "Regraded by di on Mar 1, 2027. Routine: 10 points.",
    ]
  })
}

type Checker = cy | di
type Move = onward | regrade | other_way

// What a move does depends on the item's stage.
data Turn { move: Move, checker: Checker, grade: Grade, is_next_day: Bool }

// A grade that a checker gave, on a day of March.
data Mark { checker: Checker, grade: Grade, day: Int }

fn Mark.signature(self) -> Text { "by {@checker.name} on Mar {@day}, 2027" }

// What the card says of a repair's marks, up to its points.
fn lines_for(marks: [Mark]) -> List<Text> {
  match marks {
    [] => []
    [pass] => ["Passed {pass.signature()}. {pass.grade.label}"]
    else => {
      (pass, latest) = (marks[0], marks[marks.size - 1])
      [
        "Passed as {pass.grade.label} {pass.signature()}.",
        "Regraded {latest.signature()}. {latest.grade.label}",
      ]
    }
  }
}

test "each grade on a card is one that its checker gave that repair, on that day" (
  turns: [Turn; 24],
) with scenarios, test_tabs {
  set_time_limit(5m)
  play(() => {
    (ann, checkers) = (joined("ann"), Checker.all.map(it => checker(it.name)))
    id = mend_new(ann, "WC-1")
    var today = 1, marks = List<Mark>(), expected = List<Text>()
    for turn in turns {
      if turn.is_next_day {
        wait_days(1)
        today += 1
      }

      (judge, item) = (checkers[Int(turn.checker)], look_at(ann, id))
      mark = Mark { checker: turn.checker, grade: turn.grade, day: today }
      match (item.stage, turn.move) {
        (:awaiting_inspection, :other_way) => {
          if turn.is_next_day { send_back_as(judge, id) } else { withdraw_repair(ann, id) }

          mend(ann, id)
        }
        (:awaiting_inspection, _) => {
          pass_as(judge, id, turn.grade)
          marks = [mark]
        }
        (_, :regrade) => {
          regrade_as(judge, id, turn.grade)
          if marks.last()?.grade != turn.grade { marks.push(mark) }
        }
        (_, :other_way) if marks[0].day == today => {
          undo_inspection(judge, id)
          marks.clear()
        }
        else => {
          return_as(judge, id, today - 1)
          mend(ann, id)
          expected = lines_for(replace(edit marks, [])) + expected
        }
      }
    }

    lines = ann.open_tab("/equipment/{id}").texts(css(".findings p"))
    gradings = lines.filter(line => line.starts_with("Passed") or line.starts_with("Regraded"))
    expect gradings.map(line => Text(line.cut(':').0)) == lines_for(marks) + expected
  })
}
