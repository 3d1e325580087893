// The buttons that put right a mistake in an item's latest repair.
import calls
import editing { Draft }
import icons { Icon }
import widgets/dialog { Dialog }
import widgets/menus
import ../../share/grades { Grade }
import ../../src/cards { Card }
import ../../src/inspections
import ../../src/repairs
import ../../src/returns
import ../../src/shown { ShownItem, ShownRepair }
import ./layout { DialogFooter }
import ./move_dialog { MoveDialog }
import ./parts { points_text }

pub view Corrections(item: ShownItem<Card>, repair: ShownRepair) {
  live decision = calls.deciding_on(item.version)
  var is_rewording = false
  var is_moving = false

  fn withdraw() {
    detail = "The item goes back on the workbench."
    if await dialog.confirm(
      "Withdraw your repair?",
      detail: detail,
      accept: "Withdraw it",
      is_destructive: true,
    ) {
      await Server.repairs.withdraw(@decision.seen)
    }
  }

  fn undo_inspection() {
    detail = "The repair goes back in the queue, with no points."
    if await dialog.confirm("Undo this inspection?", detail: detail, accept: "Undo it") {
      await Server.inspections.undo(@decision.seen)
    }
  }

  fn undo_return() {
    detail = "The item counts as in use again, and its points are {repair.repairer.name}'s."
    if await dialog.confirm("Undo this return?", detail: detail, accept: "Undo it") {
      await Server.returns.undo(@decision.seen)
    }
  }

  <div class="row corrections">
    if item.allowed.has(:amend_repair) {
      <button class="small" on.click={@is_rewording = true}>"Reword"</button>
      <button class="small" on.click={await withdraw()}>"Withdraw"</button>
    }
    if item.allowed.has(:regrade) {
      <GradeMenu
        current={repair.grade}
        on.pick={await Server.inspections.regrade(@decision.seen, value)}
      />
    }
    if item.allowed.has(:move_repair) {
      <button class="small" on.click={@is_moving = true}>"Change repairer"</button>
    }
    if item.allowed.has(:undo_inspection) {
      <button class="small" on.click={await undo_inspection()}>"Undo inspection"</button>
    }
    if item.allowed.has(:undo_return) {
      <button class="small" on.click={await undo_return()}>"Undo return"</button>
    }
  </div>
  if @is_rewording {
    <RewordDialog repair={repair} on.close={@is_rewording = false}/>
  }
  if @is_moving {
    <MoveDialog repair={repair} seen={@decision.seen} on.close={@is_moving = false}/>
  }
}

view GradeMenu(current: Grade?, on.pick: Grade) {
  <menus.Menu class="small">
    view label() { "Change grade" <Icon name={icons.chevron_down}/> }
    for grade in Grade.all {
      <menus.RadioItem checked={current == grade} on.click={await on.pick(grade)}>
        "{grade.label}, {points_text(grade.points)}"
      </menus.RadioItem>
    }
  </menus.Menu>
}

view RewordDialog(repair: ShownRepair, on.close) {
  var draft = Draft.of(repair.work)

  <Dialog aria-label="Reword your repair" on.close={on.close()}>
    <form
      edits={edit @draft}
      key={repair.item_id}
      on.submit={
        await Server.repairs.reword(repair.item_id, form)
        await on.close()
      }
    >
      <h2>"Reword your repair"</h2>
      <label>
        "What did you do?" <textarea rows="4" value={edit @draft} required autofocus></textarea>
      </label>
      <DialogFooter submit="Save" on.cancel={on.close()}/>
    </form>
  </Dialog>
}
