// The steps that scenes share. Each makes the call that the page would.
import calls { Seen }
import server/scenarios { TestClient, wait }
import ../share/grades { Grade }
import ./access { Version }
import ./equipment
import ./inspections
import ./model/item { Details, Tag }
import ./model/repair { day }
import ./people { invited }
import ./repairs
import ./returns
import ./shown { ShownItem }

pub fn checker(name: Str) -> TestClient { invited(name, :checker).0 }

pub fn wheelchair(tag: Tag) -> Details { Details { tag, kind: :manual_wheelchair, model: "" } }

pub fn look_at(person: TestClient, id: Str) -> ShownItem { person.send(Server.equipment.one(id)) }

pub fn seen_by(person: TestClient, id: Str) -> Seen<Version> {
  Seen.of(look_at(person, id).version)
}

// Logs a repair of a new wheelchair, and returns the wheelchair's id.
pub fn mend_new(volunteer: TestClient, tag: Tag) -> Text {
  volunteer.send(Server.repairs.log_for_new_item(wheelchair(tag), "Flat tyre", "New tube"))
}

pub fn mend(volunteer: TestClient, id: Str) { volunteer.send(Server.repairs.log(id, "New tyre")) }

pub fn pass_as(inspector: TestClient, id: Str, grade: Grade) {
  inspector.send(Server.inspections.pass(seen_by(inspector, id), grade, ""))
}

pub fn return_as(inspector: TestClient, id: Str, on_day: Int) {
  inspector.send(Server.returns.record(seen_by(inspector, id), day(on_day), "Flat again"))
}

pub fn wait_days(count: Int) { wait(24h * count) }
