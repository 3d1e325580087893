// Recording a return. The checker sees what it will do to the points before they save it.
import calls
import locale
import router
import time { Date }
import widgets/toasts
import ../../share/ripening
import ../../src/cards { Card }
import ../../src/equipment
import ../../src/returns
import ../../src/shown { ShownItem }
import ./parts { ItemHeading, points_text }
import ./return_date { ReturnDateField, return_date }
import ./shell { Shell }
import ./tag_field { SeveralMatches, TagField, look_up }

view ReturnScreen(edit tag: Text = "") at "/return" in Shell {
  live in_use = await Server.returns.in_use()
  live items = await Server.equipment.list()

  <title>"Record a return"</title>
  <hgroup>
    <h1>"Record a return"</h1>
    <p>"For an item that has come back needing another repair."</p>
  </hgroup>
  <div class="card stack short-form">
    <TagField tag={edit @tag} suggested={@in_use} placeholder="Search by tag, kind or model"/>
    match look_up(@items, @tag) {
      :one(item) if item.stage is :in_use => <ChosenItem id={item.id} key={item.id}/>
      :several(spellings) => <SeveralMatches spellings={spellings}/>
      else => <p class="muted">
        "Choose an item that's in use. Those already back in the workshop aren't listed."
      </p>
    }
  </div>
}

view ChosenItem(id: Text) {
  live found = Server.equipment.one(id)

  item = @found else return
  card = item.repairs.last() else return

  <ItemHeading id={id} details={item.details}/>
  if item.allowed.has(:record_return) {
    <ReturnForm item={item} card={card} key={item.repair_key}/>
  } else if item.stage is :in_use {
    <p class="alert">"This was your own repair, so another checker has to record its return."</p>
  }
}

view ReturnForm(item: ShownItem<Card>, card: Card) {
  live decision = calls.deciding_on(item.version)
  live date = return_date(item.today)

  <form
    id="return"
    key={item.repair_key}
    on.submit={
      id = item.id
      await Server.returns.record(@decision.seen, form)
      toasts.show("Recorded. It's back on the workbench.")
      router.push("/equipment/{id}")
    }
  >
    <ReturnDateField date={@date}/>
    if @date.chosen is some(day) and day <= item.today { <Consequence card={card} date={day}/> }
    <label>
      "What's wrong with it?"
      <textarea
        name="fault"
        required
        placeholder="Describe the fault, but don't name the borrower."
        on.input={@date.begin()}
      ></textarea>
    </label>
    <footer>
      <button type="button" on.click={router.push("/inspections")}>"Cancel"</button>
      <button class="primary">"Record the return"</button>
    </footer>
  </form>
}

view Consequence(card: Card, date: Date) {
  Card { repair, season, .. } = card
  passed_on = repair.inspection?.date else return
  day = ripening.days_since(passed_on, date)
  points = "{repair.repairer.name}'s {points_text(repair.points)}"

  if day < 0 {
    <p class="alert danger">"This repair didn't pass inspection until {locale.date(passed_on)}."</p>
  } else if ripening.is_within_term(passed_on, date) {
    <p class="alert warning">
      "That's day {day}, so {points} will be cancelled and go on offer."
      if repair.status is :secure { " They're already showing as secure, so check the date." }
    </p>
    if season is some(its) and its.is_in_results {
      <p class="alert warning">"{its.name} has been declared, and its results will stand."</p>
    }
  } else {
    <p class="alert success">"That's day {day}, so {points} stay secure."</p>
  }
}
