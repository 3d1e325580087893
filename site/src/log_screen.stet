// Logging a repair. A tag that isn't in the register books its item in too.
import router
import widgets/toasts
import ../../src/equipment { ListedItem }
import ../../src/repairs
import ./item_forms { NewItemFields }
import ./parts { ItemHeading, Offer }
import ./shell { Shell }
import ./tag_field { SeveralMatches, TagField, look_up }

view LogScreen(edit tag: Text = "") at "/log" in Shell {
  live items = await Server.equipment.list()
  live found = look_up(@items, @tag)
  live chosen = if @found is :one(item) { some(item) } else { none }
  live is_new = @found is :nothing and not @tag.is_blank()
  live obstacle = @chosen?.stage.why_no_repair()

  fn show_logged(id: Text) {
    toasts.show("Logged. Its thirty days start when a checker passes it.", kind: :success)
    router.push("/equipment/{id}")
  }

  <title>"Log a repair"</title>
  <hgroup>
    <h1>"Log a repair"</h1>
    <p>"A checker will inspect it and grade how hard it was."</p>
  </hgroup>
  <form
    class="card short-form"
    on.submit={
      if @chosen?.id is some(id) {
        // allow(unchecked-edit): this only adds, so it replaces nobody's change.
        await Server.repairs.log(id, form)
        show_logged(id)
      } else {
        // allow(unchecked-edit): this only adds, so it replaces nobody's change.
        show_logged(await Server.repairs.log_for_new_item(form))
      }
    }
  >
    <TagField
      tag={edit @tag}
      suggested={@items.filter(item => item.stage is :needs_repair)}
      name="tag"
      placeholder="The label on the frame, such as WC-104"
      required
    />
    if @chosen is some(item) { <ChosenItem item={item}/> }
    if @found is :several(spellings) { <SeveralMatches spellings={spellings}/> }

    // This is hidden and not removed, so that it keeps its text while the tag is being corrected.
    <fieldset class="new-item" hidden={not @is_new} disabled={not @is_new}>
      <p class="muted">"That tag is new, so this will book the item in too."</p>
      <NewItemFields/>
    </fieldset>
    if @obstacle is some(reason) { <p class="alert warning">{reason}</p> }
    <label>
      "What did you do?"
      <textarea
        name="work"
        rows="4"
        required
        placeholder="The parts you changed, and how you tested it."
      ></textarea>
    </label>
    <footer>
      <button type="button" on.click={router.push("/workbench")}>"Cancel"</button>
      <button class="primary" disabled={@obstacle is not none or @found is :several(_)}>
        "Send for inspection"
      </button>
    </footer>
  </form>
}

view ChosenItem(item: ListedItem) {
  <div class="row">
    <ItemHeading id={item.id} details={item.details}/>
    <Offer points={item.offer}/>
  </div>
}
