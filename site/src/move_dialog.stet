// The form in which a checker moves a repair to the person who did it.
import calls { Seen }
import text_search
import widgets/combobox { Option, SearchableSelect }
import widgets/dialog { Dialog }
import ../../share/typed_text { name_key }
import ../../src/access { Version }
import ../../src/moves
import ../../src/shown { ShownRepair }
import ./layout { DialogFooter }

pub view MoveDialog(repair: ShownRepair, seen: Seen<Version>, on.close) {
  var search = ""
  live wanted = name_key(@search)
  live people = Server.moves.people()
  live options = @people.map(everyone => {
    everyone
      .filter(it => text_search.contains(name_key(it.name), @wanted))
      .map(it => Option { value: "{it.id} {name_key(it.name)}", label: it.name })
  })

  // A choice has the name that was picked too, since a second invitation may have given that
  // account to someone else.
  fn move(to_id: Text) {
    (id, picked_key) = to_id.cut(' ')
    if @people?.any(it => it.id == id and name_key(it.name) != picked_key) == true {
      fail calls.invalid("Their name has changed. Choose again.", field: "to_id")
    }

    await Server.moves.move(seen, id)
  }

  <Dialog aria-label="Change the repairer" on.close={on.close()}>
    <form
      on.submit={
        // allow(unchecked-edit): the field starts empty, and `seen` notices a change to the item.
        await move(form)
        await on.close()
      }
    >
      <h2>"Change the repairer"</h2>
      <p>"This repair is {repair.repairer.name}'s. Its points go with it, and its dates stay."</p>
      <label class="person-field">
        "Who did it?"
        <SearchableSelect
          name="to_id"
          options={@options}
          placeholder="Search by name"
          no_options="Nobody has that name."
          not_an_option="Choose someone from the list."
          on.search={@search = value}
          required
          autofocus
        />
      </label>
      <DialogFooter submit="Move it" on.cancel={on.close()}/>
    </form>
  </Dialog>
}
