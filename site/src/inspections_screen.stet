// The checkers' queue, with the repair that has waited longest first.
import icons { Icon }
import locale
import ../../src/inspections
import ../../src/shown { ShownItem, ShownRepair }
import ./inspection_form { InspectionForm }
import ./parts { ItemHeading, Offer }
import ./shell { Shell }

view InspectionsScreen() at "/inspections" in Shell {
  live items = await Server.inspections.queue()

  <title>"Inspections"</title>
  <header>
    <hgroup>
      <h1>"Inspections"</h1>
      <p>"Check each repair, and grade how hard it was."</p>
    </hgroup>
    <a class="button" href="/return"><Icon name={icons.undo_2}/>"Record a return"</a>
  </header>
  if @items.is_empty() {
    <p class="empty">"No repairs are waiting for inspection."</p>
  }
  <ul class="cards">
    for item in @items { <WaitingRepair item={item}/> }
  </ul>
}

view WaitingRepair(item: ShownItem<ShownRepair>) {
  repair = item.repairs.last() else return

  <li class="card stack">
    <header class="row">
      <ItemHeading id={item.id} details={item.details}/>
      <Offer points={item.offer}/>
    </header>
    <div class="columns report">
      <div>
        <small class="muted">"The fault"</small>
        <p class="written">{item.fault}</p>
      </div>
      <div>
        <small class="muted">
          "Mended by {repair.repairer.name} on {locale.date(repair.date, :month_and_day)}"
        </small>
        <p class="written">{repair.work}</p>
      </div>
    </div>
    if item.allowed.has(:inspect) {
      <InspectionForm item={item}/>
    } else {
      <p class="alert">"This is your own repair, so it's waiting for another checker."</p>
    }
  </li>
}
