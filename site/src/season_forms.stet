// The forms in which a coordinator sets a season.
import editing { Draft }
import router
import widgets/dialog { Dialog }
import ../../src/seasons { ShownSeason }
import ./layout { DialogFooter, Field }

pub view NewSeasonDialog(on.close) {
  <Dialog aria-label="New season" on.close={on.close()}>
    <form
      on.submit={
        id = await Server.seasons.add(form)
        router.push("/seasons/{id}")
      }
    >
      <h2>"New season"</h2>
      <Field
        label="Name"
        name="name"
        placeholder="Spring round"
        required
        autocomplete="off"
        autofocus
      />
      <Field label="First day" name="first_day" type="date" required/>
      <Field label="Last day" name="last_day" type="date" required/>
      <p class="muted">{days_hint}</p>
      <DialogFooter submit="Add it" on.cancel={on.close()}/>
    </form>
  </Dialog>
}

pub view ChangeSeasonDialog(season: ShownSeason, on.close) {
  var draft = Draft.of(season.details)

  <Dialog aria-label="Change this season" on.close={on.close()}>
    <form
      edits={edit @draft}
      key={season.id}
      on.submit={
        await Server.seasons.change(season.id, form)
        await on.close()
      }
    >
      <h2>"Change this season"</h2>
      <Field label="Name" value={edit @draft.name} required autocomplete="off" autofocus/>
      <Field label="First day" value={edit @draft.first_day} type="date" required/>
      <Field label="Last day" value={edit @draft.last_day} type="date" required/>
      <p class="muted">{days_hint}</p>
      <DialogFooter submit="Save" on.cancel={on.close()}/>
    </form>
  </Dialog>
}

const days_hint = "Both days are included, and seasons can't share one."
