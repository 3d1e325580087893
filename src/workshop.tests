// The steps that scenes share. Each makes the call that the page would, and screens.tests has those
// that use a tab. A step that isn't given a client signs in again, so it works after any wait.
//
// `Server.FILE.NAME(…)` makes a call. A client's `send` sends it and returns the result, or fails
// as it would on the page. `post_call` returns the whole reply.
import calls { Edit, Seen }
import server/scenarios {
  Checkpoint, TestClient, anonymous, as_user, becomes_true, checkpoint, last_as_reply, wait,
}
import ../share/grades { Grade }
import ./access { Version }
import ./account
import ./cards { Card }
import ./equipment
import ./inspections
import ./model/item { Details, Tag }
import ./model/repair { day }
import ./model/season { Season, round_1, round_2 }
import ./moves
import ./people
import ./repairs
import ./reset
import ./results { Proposal }
import ./returns
import ./roles { Role }
import ./season_standings { Board }
import ./seasons { SeasonVersion }
import ./shown { ShownItem, ShownRepair }
import ./standings

// People

// The settings in `play` add a coordinator, who is `signed_in("admin")`.
pub fn signed_in(name: Str) -> TestClient {
  signing_in = Server.account.sign_in("{name}@example.com", "a-password")
  as_user(name).with_login(anonymous().post_call(signing_in))
}

// Returns the code in the newest mail to them, which starts with a link that ends in it.
pub fn mailed_code(name: Str, since: Checkpoint) -> Text {
  to_them: Text = "MAIL {name.lower_ascii()}@example.com"
  expect becomes_true(20s, () => not since.outgoing_calls(to_them).is_empty())
  line = copy last_as_reply(since.outgoing_calls(to_them)).body.lines()[0]
  Text(line.cut('#').1 else panic("no link"))
}

// Someone whom the coordinator has invited, and who has accepted and signed in.
pub fn joined(name: Str, role: Role = :volunteer) -> TestClient {
  since = checkpoint()
  signed_in("admin").send(Server.people.invite(name, "{name.lower_ascii()}@example.com", role))
  anonymous().send(Server.reset.set_password(mailed_code(name, since), "a-password"))
  signed_in(name)
}

pub fn checker(name: Str) -> TestClient { joined(name, :checker) }

// Ann and Bo are volunteers, and Cy and Di are checkers.
pub fn invite_everyone() {
  _ = (joined("ann"), joined("bo"), checker("cy"), checker("di"))
}

// The id of the account with this mailbox, whatever its name is now.
pub fn account_of(mailbox: Str) -> Text {
  everyone = signed_in("admin").send(Server.people.list())
  copy (everyone.first_where(it => it.email == "{mailbox.lower_ascii()}@example.com")
    else panic("not listed")).id
}

pub fn rename(person: TestClient, name: Str) {
  _ = person.send(Server.account.rename(Edit.of(person.send(Server.account.me()).name, name)))
}

pub fn all_names(admin: TestClient) -> List<Text> {
  admin.send(Server.people.list()).map(it => it.name).sorted()
}

// Items and repairs

pub fn wheelchair(tag: Tag) -> Details { Details { tag, kind: :manual_wheelchair, model: "" } }

pub fn look_at(person: TestClient, id: Str) -> ShownItem<Card> {
  person.send(Server.equipment.one(id))
}

pub fn repairs_seen(person: TestClient, id: Str) -> List<ShownRepair> {
  look_at(person, id).repairs.map(card => card.repair)
}

pub fn seen_by(person: TestClient, id: Str) -> Seen<Version> {
  Seen.of(look_at(person, id).version)
}

pub fn set_details(person: TestClient, id: Str, details: Details) -> Details {
  person.send(Server.equipment.edit_details(id, Edit.of(look_at(person, id).details, details)))
}

// Books in a new wheelchair, and returns its id.
pub fn book_in_new(person: TestClient, tag: Tag) -> Text {
  person.send(Server.equipment.book_in(wheelchair(tag), "Flat tyre"))
}

// Logs a repair of a new wheelchair, and returns the wheelchair's id.
pub fn mend_new(volunteer: TestClient, tag: Tag) -> Text {
  volunteer.send(Server.repairs.log_for_new_item(wheelchair(tag), "Flat tyre", "New tube"))
}

pub fn mend(volunteer: TestClient, id: Str) { volunteer.send(Server.repairs.log(id, "New tyre")) }

pub fn withdraw_repair(volunteer: TestClient, id: Str) {
  volunteer.send(Server.repairs.withdraw(seen_by(volunteer, id)))
}

pub fn pass_as(inspector: TestClient, id: Str, grade: Grade) {
  inspector.send(Server.inspections.pass(seen_by(inspector, id), grade, ""))
}

// Cy passes their repair of a new wheelchair. Returns its id.
pub fn passed(name: Str, tag: Str, grade: Grade) -> Text {
  id = mend_new(signed_in(name), tag)
  pass_as(signed_in("cy"), id, grade)
  id
}

pub fn send_back_as(inspector: TestClient, id: Str) {
  inspector.send(Server.inspections.send_back(seen_by(inspector, id), "The valve leaks"))
}

pub fn regrade_as(inspector: TestClient, id: Str, grade: Grade) {
  inspector.send(Server.inspections.regrade(seen_by(inspector, id), grade))
}

pub fn undo_inspection(inspector: TestClient, id: Str) {
  inspector.send(Server.inspections.undo(seen_by(inspector, id)))
}

pub fn return_as(inspector: TestClient, id: Str, on_day: Int) {
  inspector.send(Server.returns.record(seen_by(inspector, id), day(on_day), "Flat again"))
}

pub fn undo_return(inspector: TestClient, id: Str) {
  inspector.send(Server.returns.undo(seen_by(inspector, id)))
}

pub fn move_to(name: Str, id: Str, mover: Str = "cy") {
  person = signed_in(mover)
  person.send(Server.moves.move(seen_by(person, id), account_of(name)))
}

// Each row's name, secure and provisional points, and how many of its repairs lasted.
pub fn all_time_rows() -> List<Text> {
  signed_in("cy").send(Server.standings.league()).standings.map(row => {
    (score, decided) = (row.score, row.score.lasted_count + row.score.failed_count)
    "{row.person.name} {score.secure}+{score.provisional}, {score.lasted_count} of {decided}"
  })
}

// Seasons

pub fn add_season(details: Season) -> Text { signed_in("admin").send(Server.seasons.add(details)) }

// Returns the ids of Round 1 and Round 2.
pub fn add_rounds() -> (Text, Text) { (add_season(round_1()), add_season(round_2())) }

pub fn change_season(id: Str, from: Season, to: Season) -> Season {
  signed_in("admin").send(Server.seasons.change(id, Edit.of(from, to)))
}

pub fn remove_season(id: Str, details: Season) {
  signed_in("admin").send(Server.seasons.remove(Seen.of(SeasonVersion { id, details })))
}

pub fn board(id: Str) -> Board { signed_in("admin").send(Server.season_standings.one(id)) }

// What the coordinator's screen would send.
pub fn seen_now(id: Str) -> Seen<Proposal> {
  shown = board(id)
  if shown.conclusion is :proposed(proposal, _) { return Seen.of(proposal) }
  Seen.of(Proposal(id, shown.season?.details else never, shown.league))
}

pub fn declare_as_seen(seen: Seen<Proposal>) {
  signed_in("admin").send(Server.results.declare(seen))
}

pub fn declare_season(id: Str) { declare_as_seen(seen_now(id)) }

pub fn winners(id: Str) -> List<Text> {
  (board(id).season?.winners else never).map(it => "{it.person.name} {it.score.secure}")
}

// Ann's Rebuild of WC-1 and Bo's Tricky repair of WC-2 pass on 20 March, which is when this ends.
// Returns the ids of Round 1 and WC-1.
pub fn two_repairs_pass() -> (Text, Text) {
  invite_everyone()
  (id, _) = add_rounds()
  wait_days(19)
  item_id = passed("ann", "WC-1", :rebuild)
  _ = passed("bo", "WC-2", :tricky)
  (id, item_id)
}

// Time

pub fn wait_days(count: Int) { wait(24h * count) }

// Waits until shortly before this day ends in UTC. The day that a scene starts on is day 0.
pub fn wait_until_late_on(number: Int, to_midnight: Duration = 10m) {
  wait(day(number + 1).start_of_day() - to_midnight - Clock.now())
}
