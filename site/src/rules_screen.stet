// The rules of the contest, for someone who is new to it.
import editing { Draft }
import icons { Icon }
import widgets/dialog { Dialog }
import ../../share/grades { Grade }
import ../../share/season_stages { SeasonStage }
import ../../src/account
import ../../src/time_zone
import ./layout { DialogFooter }
import ./parts { points_text }
import ./season_parts { StageBadge }
import ./shell { Shell }

view RulesScreen() at "/rules" in Shell {
  <title>"How it works"</title>
  <hgroup><h1>"How it works"</h1><p>"A repair only counts once it has lasted."</p></hgroup>
  <Steps/>
  <div class="columns">
    <section>
      <h2>"Grades"</h2>
      <ul class="list">
        for grade in Grade.all {
          <li>
            <div>{grade.label}<small>{grade.examples}</small></div>
            <strong>{points_text(grade.points)}</strong>
          </li>
        }
      </ul>
    </section>
    <section>
      <h2>"The small print"</h2>
      <ul class="list">
        <li><p>"Nobody inspects their own repair, or records its return."</p></li>
        <li>
          <p>
            "If a repair was logged under the wrong person, a checker can move it with Change repairer, while it's awaiting inspection or its points are provisional. It can't go to a checker who passed or regraded it, undid its return or another checker's inspection of it, or changed its item's tag once the item had earned points."
          </p>
        </li>
        <li><p>"An item holds provisional points for one repair at a time."</p></li>
        <li>
          <p>
            "An item's passed repairs since the last one that kept its points are a run. In a run, each repairer counts once, at their highest grade. So the next repair to pass gets the whole offer, but its grade adds only any excess over that repairer's own best in the run."
          </p>
        </li>
        <li>
          <p>
            "A repair that passes on March 1 has its thirtieth day on March 31. A return dated then cancels its points, even if it's recorded later. One dated April 1 doesn't."
          </p>
        </li>
        <WorkshopClock/>
      </ul>
    </section>
  </div>
  <Seasons/>
}

view Seasons() {
  <section>
    <h2>"Seasons"</h2>
    <div class="columns">
      <ul class="list season-rules">
        <li>
          <p>
            "A coordinator sets the "
            <a href="/seasons">"seasons"</a>
            ", and each has its own standings. Every point also counts toward all time."
          </p>
        </li>
        <li>
          <p>
            "A repair belongs to the season in which it passes inspection, whenever it was logged or comes back. Its whole worth counts there, including what it took from an offer. If it passes in no season, it counts only toward all time."
          </p>
        </li>
        <li><p>"Offers and runs carry on from one season to the next."</p></li>
        <li>
          <p>"Everyone in first place wins. If nobody has secure points, there's no winner."</p>
        </li>
        <li>
          <p>
            "Declared results never change. A return that's recorded or undone later still acts on the repair, the offer and all time, so those points may be won again in a later season."
          </p>
        </li>
      </ul>
      <ul class="list season-stages">
        for stage in SeasonStage.all {
          <li><StageBadge stage={stage}/><div>{meaning(stage)}</div></li>
        }
      </ul>
    </div>
  </section>
}

table meaning(stage: SeasonStage) -> Str {
  :upcoming => "Before its first day"
  :running  => "From its first day through its last"
  :ripening => "For thirty days after that, while its last repairs prove themselves"
  :ready    => "From the next day, when a coordinator can declare its results"
  :final    => "Once it's declared, for good"
}

pub view Steps() {
  <ol class="steps">
    <li>
      <span class="kind-icon"><Icon name={icons.wrench}/></span>
      <div>
        <strong>"Mend it"</strong>
        <p>"Log your repair. A checker inspects it and grades how hard it was."</p>
      </div>
    </li>
    <li>
      <span class="kind-icon provisional"><Icon name={icons.hourglass}/></span>
      <div>
        <strong>"Let it ripen"</strong>
        <p>"Your points are provisional for thirty days. If the repair holds, they're secure."</p>
      </div>
    </li>
    <li>
      <span class="kind-icon offered"><Icon name={icons.gift}/></span>
      <div>
        <strong>"Or pass them on"</strong>
        <p>"If it comes back in that time, they go on offer to whoever mends it next."</p>
      </div>
    </li>
  </ol>
}

view WorkshopClock() {
  live me = Server.account.me()
  live current = Server.time_zone.current()
  var is_editing = false

  zone = @current else return

  <li>
    <p>"Each day ends at midnight, {zone} time."</p>
    if @me?.is_coordinator == true {
      <button class="small" on.click={@is_editing = true}>"Change time zone"</button>
    }
    if @is_editing { <ZoneDialog zone={zone} on.close={@is_editing = false}/> }
  </li>
}

view ZoneDialog(zone: Text, on.close) {
  live choices = Server.time_zone.choices()
  var draft = Draft.of(zone)

  <Dialog aria-label="The workshop's clock" on.close={on.close()}>
    <form
      edits={edit @draft}
      key={1}
      on.submit={
        await Server.time_zone.change(form)
        await on.close()
      }
    >
      <h2>"The workshop's clock"</h2>
      <label>
        "Time zone"
        <select value={edit @draft}>
          for name in (@choices else [zone]) { <option value={name}>{name}</option> }
        </select>
      </label>
      <DialogFooter submit="Save" on.cancel={on.close()}/>
    </form>
  </Dialog>
}
