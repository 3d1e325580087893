// The forms that describe an item.
import editing { Draft }
import icons { Icon }
import widgets/dialog { Dialog }
import widgets/toasts
import ../../share/kinds { Kind }
import ../../src/cards { Card }
import ../../src/equipment
import ../../src/shown { ShownItem }
import ./layout { DialogFooter, Field }

pub view BookInButton() {
  var is_open = false

  <button on.click={@is_open = true}><Icon name={icons.plus}/>"Book in an item"</button>
  if @is_open { <BookInDialog on.close={@is_open = false}/> }
}

view BookInDialog(on.close) {
  <Dialog aria-label="New item" on.close={on.close()}>
    <form
      on.submit={
        _ = await Server.equipment.book_in(form)
        toasts.show("Booked in, and ready for someone to repair.", kind: :success)
        await on.close()
      }
    >
      <h2>"New item"</h2>
      <Field label="Tag" name="tag" placeholder="WC-104" required autocomplete="off" autofocus/>
      <NewItemFields/>
      <DialogFooter submit="Book it in" on.cancel={on.close()}/>
    </form>
  </Dialog>
}

// All that a new item needs but its tag.
pub view NewItemFields() {
  <label>"Kind" <select name="kind"><KindOptions/></select></label>
  <Field label="Make and model" name="model" placeholder="Optional"/>
  <label>
    "What's wrong with it?"
    <textarea
      name="fault"
      required
      placeholder="Describe the fault, but don't name the borrower."
    ></textarea>
  </label>
}

pub view DetailsDialog(item: ShownItem<Card>, on.close) {
  var draft = Draft.of(item.details)
  live may_retag = item.allowed.has(:retag)

  <Dialog aria-label="Item details" on.close={on.close()}>
    <form
      edits={edit @draft}
      key={item.id}
      on.submit={
        await Server.equipment.edit_details(item.id, form)
        await on.close()
      }
    >
      <h2>"Item details"</h2>
      <Field label="Tag" value={edit @draft.tag} required readonly={not @may_retag} autofocus/>
      if not @may_retag {
        <p class="muted">
          "Only a checker who didn't do its latest repair can change the tag now."
        </p>
      }
      <label>"Kind" <select value={edit @draft.kind}><KindOptions/></select></label>
      <Field label="Make and model" value={edit @draft.model}/>
      <DialogFooter submit="Save" on.cancel={on.close()}/>
    </form>
  </Dialog>
}

view KindOptions() {
  for kind in Kind.all { <option value={kind.name}>{kind.label}</option> }
}
