// The form in which a checker moves a repair to the person who did it.
import calls { Seen }
import text_search
import widgets/combobox { Option, SearchableSelect }
import widgets/dialog { Dialog }
import ../../share/typed_text { name_key }
import ../../src/access { Version }
import ../../src/moves
import ../../src/shown { Person, ShownRepair }
import ./layout { DialogFooter }

// An account, and the name that it had when it was picked. A second invitation may since have given
// it to someone else.
data Choice { id: Text, name_key: Text }

fn Choice.new(person: Person) -> Choice {
  Choice { id: person.id, name_key: name_key(person.name) }
}

// An option's value has to be text. An id has no space in it.
Choice is Shown {
  fn text(self) -> Text { "{@id} {@name_key}" }
}

Choice is FromText {
  fn read(text: Str) -> Choice? {
    (id, rest) = text.cut(' ')
    Choice { id, name_key: try rest }
  }
}

pub view MoveDialog(repair: ShownRepair, seen: Seen<Version>, on.close) {
  var search = ""
  live wanted = name_key(@search)
  live people = Server.moves.people()
  live options = @people.map(everyone => {
    everyone
      .filter(it => text_search.contains(name_key(it.name), @wanted))
      .map(it => Option { value: "{Choice(it)}", label: it.name })
  })

  fn move(choice: Choice) {
    if @people?.any(it => it.id == choice.id and Choice(it) != choice) == true {
      fail calls.invalid("Their name has changed. Choose again.", field: "choice")
    }

    await Server.moves.move(seen, choice.id) catch error {
      if error.field == "to_id" { fail calls.invalid(error.message, field: "choice") }
      fail error
    }
  }

  <Dialog aria-label="Change the repairer" on.close={on.close()}>
    <form
      on.submit={
        // allow(unchecked-edit): the field starts empty, and `seen` notices a change to the item.
        await move(form)
        await on.close()
      }
    >
      <h2>"Change the repairer"</h2>
      <p>"This repair is {repair.repairer.name}'s. Its points go with it, and its dates stay."</p>
      <label class="person-field">
        "Who did it?"
        <SearchableSelect
          name="choice"
          options={@options}
          placeholder="Search by name"
          no_options="Nobody has that name."
          not_an_option="Choose someone from the list."
          on.search={@search = value}
          required
          autofocus
        />
      </label>
      <DialogFooter submit="Move it" on.cancel={on.close()}/>
    </form>
  </Dialog>
}
