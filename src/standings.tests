// Plays generated seasons against the server, and compares its standings with a scorekeeper's. The
// server works points out from each item's history, but the scorekeeper moves them as they happen.
import server/scenarios
import ./account { joined, signed_in }
import ./equipment
import ./inspections
import ./main { play }
import ./workshop { checker, mend, pass_as, return_as, seen_by, wait_days, wheelchair }

type Volunteer = ann | bo | di
type Chair = red | blue

// The longer waits land on either side of the thirtieth day.
table Pause       | days: Int {
  same_day        | 0
  overnight       | 1
  thirty_days     | 30
  thirty_one_days | 31
}

// Whatever a chair needs next happens to it, with the choices that are given here.
data Turn {
  pause: Pause,
  chair: Chair,
  volunteer: Volunteer,
  is_hard: Bool,
  is_backdated: Bool,
  luck: u8,
}

fn Turn.goes_wrong(self) -> Bool { @luck % 4 == 3 }

data Ticket { owner: Volunteer, points: Int, passed_on_day: Int }
type Whereabouts = on_bench | logged(Volunteer) | out(Ticket)

data Scorekeeper {
  today: Int = 0,
  chairs: List<Whereabouts> = [:on_bench, :on_bench],
  offers: List<Int> = [0, 0],
  banked: List<Int> = [0, 0, 0],
}

fn Scorekeeper.take_turn(edit self, turn: Turn, id: Str) {
  wait_days(turn.pause.days)
  @today += turn.pause.days
  (chair, cy) = (Int(turn.chair), signed_in("cy"))
  match copy @chairs[chair] {
    :on_bench => {
      mend(signed_in(turn.volunteer.name), id)
      @chairs[chair] = :logged(turn.volunteer)
    }
    :logged(_) if turn.goes_wrong() => {
      cy.send(Server.inspections.send_back(seen_by(cy, id), "Try again"))
      @chairs[chair] = :on_bench
    }
    :logged(owner) => {
      pass_as(cy, id, if turn.is_hard { :rebuild } else { :quick_fix })
      points = @offers[chair] + (if turn.is_hard { 40 } else { 5 })
      @chairs[chair] = :out(Ticket { owner, points, passed_on_day: @today })
      @offers[chair] = 0
    }
    :out(ticket) => {
      dated = max(ticket.passed_on_day, if turn.is_backdated { @today - 1 } else { @today })
      return_as(cy, id, dated)
      if dated - ticket.passed_on_day < 31 {
        @offers[chair] = ticket.points
      } else {
        @banked[Int(ticket.owner)] += ticket.points
      }

      @chairs[chair] = :on_bench
    }
  }
}

// Their secure points, and their provisional ones.
fn Scorekeeper.points_of(self, volunteer: Volunteer) -> (Int, Int) {
  var secure = @banked[Int(volunteer)], provisional = 0
  for chair in @chairs {
    if chair is :out(ticket) and ticket.owner == volunteer {
      if @today - ticket.passed_on_day < 31 {
        provisional += ticket.points
      } else {
        secure += ticket.points
      }
    }
  }

  (secure, provisional)
}

test "the standings agree with a scorekeeper's after every turn" (turns: [Turn; 24])
    with scenarios {
  set_time_limit(5m)
  play(() => {
    _ = Volunteer.all.map(volunteer => joined(volunteer.name))
    cy = checker("cy")
    ids = Chair.all.map(
      chair => cy.send(Server.equipment.book_in(wheelchair(chair.name), "Flat tyre"))
    )
    var keeper = Scorekeeper {}
    for turn in turns {
      keeper.take_turn(turn, ids[Int(turn.chair)])
      found = signed_in("cy").send(Server.standings.league())
      expect found.on_offer == keeper.offers.sum()
      for volunteer in Volunteer.all {
        score = found.standings.first_where(it => it.person.name == volunteer.name)?.score
          else Score {}
        expect (score.secure, score.provisional) == keeper.points_of(volunteer)
      }
    }
  })
}
