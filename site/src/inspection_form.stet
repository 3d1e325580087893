// A checker's verdict on a repair.
import calls
import widgets/toasts
import ../../share/grades { Grade }
import ../../src/inspections
import ../../src/shown { ShownItem }
import ./parts { points_text }

pub view InspectionForm<R: Copy + Owned>(item: ShownItem<R>) {
  live decision = calls.deciding_on(item.version)
  live tag = item.details.tag
  var is_sending_back = false

  <form
    key={item.repair_key}
    on.submit={
      if @is_sending_back {
        await Server.inspections.send_back(@decision.seen, form)
        toasts.show("Sent back to the workbench.")
      } else {
        await Server.inspections.pass(@decision.seen, form)
        toasts.show("Passed. Its thirty days start today.", kind: :success)
      }
    }
  >
    if not @is_sending_back { <GradeChoices tag={@tag}/> }
    <label>
      if @is_sending_back { "What still needs doing?" } else { "Note (optional)" }
      <input name="note" autocomplete="off"/>
    </label>
    <footer>
      if @is_sending_back {
        <button type="button" on.click={@is_sending_back = false}>"Cancel"</button>
        <button class="danger">"Send {@tag} back"</button>
      } else {
        <button type="button" aria-label="Not ready: {@tag}" on.click={@is_sending_back = true}>
          "Not ready"
        </button>
        <button class="primary">"Pass {@tag}"</button>
      }
    </footer>
  </form>
}

view GradeChoices(tag: Str) {
  <fieldset name="grade">
    <legend>"How hard was it?"</legend>
    <div class="grades">
      for grade in Grade.all {
        <label>
          <input
            type="radio"
            name="grade"
            value={grade.name}
            aria-label="{grade.label}: {tag}"
            required
          />
          <span>
            <strong>{grade.label}</strong>
            " · {points_text(grade.points)}"
            <small>{grade.examples}</small>
          </span>
        </label>
      }
    </div>
  </fieldset>
}
