// Plays generated histories against the server, and compares what it shows with a scorekeeper's
// books. The server works points out from each item's history, but the scorekeeper moves them as
// they happen, and undoes a step by going back a page.
import server/scenarios { TestClient }
import ../share/grades { Grade }
import ../share/season_stages { SeasonStage }
import ./equipment
import ./inspections
import ./logbook
import ./main { play }
import ./model/entry { Event }
import ./model/repair { day }
import ./model/season { Season, days }
import ./moves
import ./repairs
import ./returns
import ./season_standings
import ./workshop {
  account_of, add_season, book_in_new, change_season, checker, declare_season, joined, mend,
  pass_as, remove_season, return_as, seen_by, send_back_as, signed_in, wait_days,
}

type Volunteer = ann | bo | di
type Chair = red | blue

// The longer waits land on either side of the thirtieth day.
table Pause       | days: Int {
  same_day        | 0
  overnight       | 1
  thirty_days     | 30
  thirty_one_days | 31
}

// How long before it's recorded a return is dated, though never before the repair passed.
table Lag | days: Int {
  prompt  | 0
  a_day   | 1
  months  | 90
}

// Something happens to a chair, with the choices that are given here. If there's a `new_owner`, Cy
// first tries to move its latest repair to them.
data Turn {
  pause: Pause,
  chair: Chair,
  volunteer: Volunteer,
  is_hard: Bool,
  lag: Lag,
  luck: u8,
  new_owner: Volunteer?,
}

// A detour is sending a repair back, regrading it or retiring the chair.
type Move = onward | detour | undo

table move_for(luck: Int) -> Move {
  3    => :detour
  4    => :undo
  else => :onward
}

// With only two grades, people often tie.
fn Turn.grade(self) -> Grade {
  if @is_hard { :rebuild } else { :quick_fix }
}

fn Turn.graded_points(self) -> Int {
  if @is_hard { 40 } else { 5 }
}

// Each volunteer's highest grade in a run, in points.
type Bests = List<Int>

fn no_bests() -> Bests { Volunteer.all.map(_ => 0) }

data Ticket {
  owner: Volunteer,
  chair: Chair,
  graded: Int,
  inherited: Bests,
  passed_on_day: Int,
  page_number: Int,
}

fn Ticket.bests(self) -> Bests {
  Volunteer.all.map(it => max(@inherited[Int(it)], if it == @owner { @graded } else { 0 }))
}

fn Ticket.points(self) -> Int { @bests().sum() }
fn Ticket.safe_day(self) -> Int { @passed_on_day + 31 }

type Whereabouts =
  | booked_in
  | logged(Volunteer)
  | sent_back(on_day: Int)
  | out(Ticket)
  | returned
  | retired

// How one chair stands after a step.
data Page {
  whereabouts: Whereabouts = :booked_in,
  offer: Bests = no_bests(),
  banked: List<Ticket> = [],
  cancelled: List<Ticket> = [],
}

data Line { chair: Chair, author: Text, date: Date, event: Event }

data Scorekeeper {
  today: Int = 0,
  books: List<List<Page>> = [[Page {}], [Page {}]],
  diary: List<Line> = [],
}

fn Scorekeeper.page(self, chair: Chair) -> Page { @books[Int(chair)].last() else never }

fn Scorekeeper.note(edit self, chair: Chair, event: Event, author: Str = "cy") {
  @diary.push(Line { chair, author, date: day(@today), event })
}

fn Scorekeeper.take_turn(edit self, turn: Turn, cy: TestClient, id: Str) {
  if turn.new_owner is some(owner) { @hand_over(turn.chair, owner, cy, id) }
  move = move_for(turn.luck % 6)
  match (@page(turn.chair).whereabouts, move) {
    (:retired, _) | (_, :undo) => @undo(turn.chair, cy, id)
    (:out(ticket), :detour) => @regrade(turn, ticket, cy, id)
    else => @add_page(turn, move is :detour, cy, id)
  }
}

fn Scorekeeper.add_page(edit self, turn: Turn, is_detour: Bool, cy: TestClient, id: Str) {
  chair = turn.chair
  var page = @page(chair)
  match copy page.whereabouts {
    :logged(_) if is_detour => {
      send_back_as(cy, id)
      @note(chair, :inspected(:sent_back))
      page.whereabouts = :sent_back(@today)
    }
    :logged(owner) => {
      pass_as(cy, id, turn.grade())
      @note(chair, :inspected(:passed(turn.grade())))
      (graded, inherited) = (turn.graded_points(), replace(edit page.offer, no_bests()))
      page.whereabouts = :out(Ticket {
        owner,
        chair,
        graded,
        inherited,
        passed_on_day: @today,
        page_number: @books[Int(chair)].size,
      })
    }
    :out(ticket) => {
      dated = max(ticket.passed_on_day, @today - turn.lag.days)
      return_as(cy, id, dated)
      @note(chair, :returned(day(dated)))
      page.whereabouts = :returned
      if dated < ticket.safe_day() {
        page.offer = ticket.bests()
        page.cancelled.push(ticket)
      } else {
        page.banked.push(ticket)
      }
    }
    _ if is_detour => {
      cy.send(Server.equipment.retire(seen_by(cy, id)))
      @note(chair, :retired)
      page.whereabouts = :retired
    }
    else => {
      mend(signed_in(turn.volunteer.name), id)
      @note(chair, :logged, author: turn.volunteer.name)
      page.whereabouts = :logged(turn.volunteer)
    }
  }

  @books[Int(chair)].push(page)
}

fn Scorekeeper.regrade(edit self, turn: Turn, ticket: Ticket, cy: TestClient, id: Str) {
  regrading = Server.inspections.regrade(seen_by(cy, id), turn.grade())
  if @today >= ticket.safe_day() {
    expect cy.send(regrading) fails e and e.message.contains("while its points are provisional")
    return
  }

  cy.send(regrading)
  if turn.graded_points() != ticket.graded { @note(turn.chair, :regraded(turn.grade())) }
  edit book = @books[Int(turn.chair)]
  book[book.size - 1].whereabouts = :out(Ticket { ..ticket, graded: turn.graded_points() })
}

// The books are rewritten as if the new owner had logged it.
fn Scorekeeper.hand_over(edit self, chair: Chair, to: Volunteer, cy: TestClient, id: Str) {
  moving = Server.moves.move(seen_by(cy, id), account_of(to.name))
  whereabouts = copy @page(chair).whereabouts
  from = match whereabouts {
    :logged(owner) => owner
    :out(ticket) if @today < ticket.safe_day() => ticket.owner
    else => {
      expect cy.send(moving) fails e and e.kind is :forbidden
      return
    }
  }

  if from == to {
    expect cy.send(moving) fails e and e.message.contains("already")
    return
  }

  cy.send(moving)
  @note(chair, :moved(account_of(from.name), account_of(to.name)))
  edit book = @books[Int(chair)]
  if whereabouts is :out(ticket) {
    book[book.size - 1].whereabouts = :out(Ticket { ..ticket, owner: to })
    book[book.size - 2].whereabouts = :logged(to)
  } else {
    book[book.size - 1].whereabouts = :logged(to)
  }
}

fn Scorekeeper.undo(edit self, chair: Chair, cy: TestClient, id: Str) {
  seen = seen_by(cy, id)
  match @page(chair).whereabouts {
    :booked_in => return
    :logged(owner) => {
      signed_in(owner.name).send(Server.repairs.withdraw(seen))
      @note(chair, :withdrawn, author: owner.name)
    }
    :sent_back(on_day) | :out(Ticket { passed_on_day: on_day, .. }) => {
      if on_day != @today {
        expect cy.send(Server.inspections.undo(seen)) fails e and e.message.contains("on the day")
        return
      }

      cy.send(Server.inspections.undo(seen))
      @note(chair, :inspection_undone)
    }
    :returned => {
      cy.send(Server.returns.undo(seen))
      @note(chair, :return_undone)
    }
    :retired => {
      cy.send(Server.equipment.bring_back(seen))
      @note(chair, :brought_back)
    }
  }

  _ = @books[Int(chair)].pop()
}

fn Scorekeeper.tickets_out(self) -> List<Ticket> {
  Chair.all.filter_map(chair => if @page(chair).whereabouts is :out(ticket) {
    some(ticket)
  } else {
    none
  })
}

fn Scorekeeper.ripening(self) -> List<Ticket> {
  @tickets_out().filter(it => @today < it.safe_day()).sorted_by(it => it.safe_day())
}

fn Scorekeeper.secure_tickets(self) -> List<Ticket> {
  ripe = @tickets_out().filter(it => @today >= it.safe_day())
  Chair.all.flat_map(chair => @page(chair).banked) + ripe
}

fn Scorekeeper.score_for(self, owners: [Volunteer]) -> Score {
  secure = @secure_tickets().filter(it => owners.has(it.owner))
  provisional = @ripening().filter(it => owners.has(it.owner))
  Score {
    secure: secure.sum(it => it.points()),
    provisional: provisional.sum(it => it.points()),
    lasted_count: secure.size,
    failed_count: Chair.all.sum(chair => @page(chair).cancelled.count(it => owners.has(it.owner))),
    next_safe_on: provisional.first().map(it => day(it.safe_day())),
  }
}

data Row { name: Text, place: Int?, score: Score }

// Going down the table, someone who is level with the row above gets that row's place.
fn Scorekeeper.rows(self) -> List<Row> {
  var rows = Volunteer.all
    .map(volunteer => Row { name: volunteer.name, place: none, score: @score_for([volunteer]) })
    .filter(row => row.score != Score {})
    .sorted_by(row => (-row.score.secure, -row.score.provisional))
  for i in 0..rows.count(row => row.score.secure > 0) {
    is_level = i > 0 and rows[i - 1].score.secure == rows[i].score.secure
    rows[i].place = if is_level { rows[i - 1].place } else { i + 1 }
  }

  rows
}

fn row_of(standing: Standing) -> Row {
  Row { name: standing.person.name, place: standing.place, score: standing.score }
}

// Each chair that needs repair, with its offer.
fn Scorekeeper.workbench(self) -> List<(Text, Int)> {
  Chair.all
    .filter(chair => @page(chair).whereabouts is :booked_in | :sent_back(_) | :returned)
    .map(chair => (Text(chair.name), @page(chair).offer.sum()))
}

fn Scorekeeper.check_league(self, found: League) {
  expect found.standings.map(row_of) == @rows()
  expect found.total == @score_for(Volunteer.all)
  in_service = Chair.all.map(chair => @page(chair)).filter(it => it.whereabouts is not :retired)
  expect found.on_offer == in_service.sum(it => it.offer.sum())
  expect found.ripening.map(it => (it.details.tag[..], it.repairer.name[..], it.points, it.safe_on))
    == @ripening().map(it => (it.chair.name, it.owner.name, it.points(), some(day(it.safe_day()))))
}

fn Scorekeeper.check_other_screens(self, cy: TestClient, ids: [Text]) {
  on_bench = cy.send(Server.equipment.needing_repair())
  expect on_bench.map(it => (Text(it.details.tag), it.offer)).sorted() == @workbench().sorted()
  expect on_bench.map(it => it.offer) == @workbench().map(((_, offer)) => offer).sorted().reversed()

  people = cy.send(Server.standings.league()).standings.map(it => it.person)
  expect people.map(it => row_of(cy.send(Server.standings.volunteer(it.id)).standing)) == @rows()

  for chair in Chair.all {
    entries = cy.send(Server.logbook.of_item(ids[Int(chair)]))
    expect entries.map(it => Line { chair, author: it.author, date: it.date, event: it.event })
      == @diary.filter(line => line.chair == chair).reversed()
  }
}

test "the standings agree with a scorekeeper's after every turn" (turns: [Turn; 24])
    with scenarios {
  set_time_limit(5m)
  play(() => {
    _ = Volunteer.all.map(volunteer => joined(volunteer.name))
    var cy = checker("cy"), keeper = Scorekeeper {}
    ids = Chair.all.map(chair => book_in_new(cy, chair.name))
    for chair in Chair.all { keeper.note(chair, :booked_in) }
    for turn in turns {
      wait_days(turn.pause.days)
      keeper.today += turn.pause.days
      cy = signed_in("cy")
      keeper.take_turn(turn, cy, ids[Int(turn.chair)])
      keeper.check_league(cy.send(Server.standings.league()))
    }

    keeper.check_other_screens(cy, ids)
  })
}

// A season, by the scorekeeper's books. Declaring it keeps a copy of them.
data Round { id: Text, name: Text, first: Int, last: Int, declared: Scorekeeper? = none }

fn Round.details(self) -> Season { days(@name, @first, @last) }

fn Round.stage(self, today: Int) -> SeasonStage {
  if @declared is not none { return :final }
  if today < @first { return :upcoming }
  if today <= @last { return :running }
  if today - @last <= 30 { :ripening } else { :ready }
}

// The books as they stand, with only the tickets that were given in this round.
fn Scorekeeper.within(self, round: Round) -> Scorekeeper {
  dates = List.filled_by(round.last - round.first + 1, i => round.first + i)
  books: List<List<Page>> = Chair.all.map(chair => {
    var page = @page(chair)
    page.banked.retain(it => dates.has(it.passed_on_day))
    page.cancelled.retain(it => dates.has(it.passed_on_day))
    if page.whereabouts is :out(ticket) and not dates.has(ticket.passed_on_day) {
      page.whereabouts = :returned
    }

    List.filled(1, page)
  })

  Scorekeeper { today: @today, books }
}

type Deed = set(first: Boundary, last: Boundary) | remove | declare | rest

// Repairs often pass on these days, or on one beside them.
table Boundary | day: Int {
  a            | 0
  b            | 30
  c            | 31
  d            | 61
  e            | 62
  f            | 93
}

// The coordinator does something to the round with this name, or adds it.
data RoundTurn { name: Chair, deed: Deed }

fn take_round_turn(edit rounds: List<Round>, turn: RoundTurn, keeper: Scorekeeper) {
  (name, others) = (turn.name.name, rounds.filter(it => it.name != turn.name.name))
  found = copy rounds.first_where(it => it.name == name)
  is_final = found?.declared is not none
  match (turn.deed, found) {
    (:set(from, to), _) => {
      var round = Round {
        id: found?.id else "",
        name,
        first: min(from.day, to.day),
        last: max(from.day, to.day),
      }

      if is_final or others.any(it => max(it.first, round.first) <= min(it.last, round.last)) {
        expect save_round(found, round) fails e
          and e.kind == if is_final { :forbidden } else { :invalid }
        return
      }

      round.id = save_round(found, round)
      rounds = others + [round]
    }
    (:remove, some(round)) if is_final =>
      expect remove_season(round.id, round.details()) fails e and e.kind is :forbidden
    (:remove, some(round)) => {
      remove_season(round.id, round.details())
      rounds = others
    }
    (:declare, some(round)) if round.stage(keeper.today) is :ready => {
      declare_season(round.id)
      rounds = others + [Round { ..round, declared: keeper.within(round) }]
    }
    (:declare, some(round)) => expect declare_season(round.id) fails e and e.kind is :forbidden
    else => {}
  }
}

fn save_round(saved: Round?, round: Round) -> Text {
  was = saved else return add_season(round.details())
  _ = change_season(was.id, was.details(), round.details())
  was.id
}

fn Scorekeeper.check_round(self, round: Round, cy: TestClient) {
  (board, now) = (cy.send(Server.season_standings.one(round.id)), @within(round))
  expect board.season?.stage == round.stage(@today)
  declared = round.declared else return now.check_league(board.league)
  expect board.league.standings.map(row_of) == declared.rows()
  expect board.league.total == declared.score_for(Volunteer.all)
  most = declared.rows().map(it => it.score.secure).max() else 0
  expect (board.season?.winners else never).map(row_of)
    == declared.rows().filter(it => most > 0 and it.score.secure == most)

  (was, is_now) = (declared.secure_tickets(), now.secure_tickets())
  changed = was.filter(it => not is_now.has(it)).map(it => (it, false))
    + is_now.filter(it => not was.has(it)).map(it => (it, true))
  :declared(_, _, listed) = board.conclusion else panic("it's final")
  expect listed
      .map(it => "{it.details.tag} {it.repairer.name} {it.points} {it.status is :secure}")
      .sorted()
    == changed
      .map(((it, is_secure)) => "{it.chair.name} {it.owner.name} {it.points()} {is_secure}")
      .sorted()
}

fn Scorekeeper.check_places(self, rounds: [Round], cy: TestClient) {
  for standing in cy.send(Server.standings.league()).standings {
    expected = rounds.sorted_by(it => -it.first).filter_map(round => {
      row = try (round.declared else @within(round)).rows()
        .first_where(it => it.name == standing.person.name)
      some((round.name, row.place, row.score, round.declared is not none and row.place == 1))
    })

    places = cy.send(Server.standings.volunteer(standing.person.id)).seasons
    expect places.map(it => (it.name, it.place, it.score, it.has_won)) == expected
  }
}

test "each season agrees with the scorekeeper's, and leaves all time alone" (
  turns: [(Turn, RoundTurn); 16],
) with scenarios {
  set_time_limit(5m)
  play(() => {
    _ = Volunteer.all.map(volunteer => joined(volunteer.name))
    var cy = checker("cy"), keeper = Scorekeeper {}, rounds = List<Round>()
    ids = Chair.all.map(chair => book_in_new(cy, chair.name))

    // A round begins with a repair of each chair, so that it has something to lose.
    take_round_turn(edit rounds, RoundTurn { name: :red, deed: :set(:a, :b) }, keeper)
    for chair in Chair.all {
      for _ in 0..2 {
        keeper.add_page(Turn { ..turns[Int(chair)].0, chair }, false, cy, ids[Int(chair)])
      }
    }

    for (turn, round_turn) in turns {
      wait_days(turn.pause.days)
      keeper.today += turn.pause.days
      cy = signed_in("cy")
      take_round_turn(edit rounds, round_turn, keeper)
      keeper.take_turn(turn, cy, ids[Int(turn.chair)])
      keeper.check_league(cy.send(Server.standings.league()))
      for round in rounds { keeper.check_round(round, cy) }
    }

    keeper.check_places(rounds, cy)
  })
}
