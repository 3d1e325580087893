// What's waiting to be mended, with the largest offers first.
import icons { Icon }
import locale
import ../../src/equipment
import ../../src/shown { ShownItem, ShownRepair }
import ./item_forms { BookInButton }
import ./parts { ItemHeading, Offer }
import ./shell { Shell }

view WorkbenchScreen() at "/workbench" in Shell {
  live items = await Server.equipment.needing_repair()

  <title>"Workbench"</title>
  <header>
    <hgroup>
      <h1>"Workbench"</h1>
      <p>"Mend something that has come back, and its lost points are added to yours."</p>
    </hgroup>
    <BookInButton/>
    <a class="button primary" href="/log"><Icon name={icons.wrench}/>"Log a repair"</a>
  </header>
  if @items.is_empty() {
    <p class="empty">"Nothing needs repair. Put the kettle on."</p>
  }
  <ul class="cards tiles">
    for item in @items { <BenchCard item={item}/> }
  </ul>
}

view BenchCard(item: ShownItem<ShownRepair>) {
  <li class="card stack" class.has-offer={item.offer > 0}>
    <ItemHeading id={item.id} details={item.details}/>
    <p class="written">{item.fault}</p>
    if item.repairs.last() is some(latest) and latest.status is :sent_back {
      <p class="written muted">
        "{latest.repairer.name}'s repair was sent back: {latest.inspection?.note else ""}"
      </p>
    }
    <Offer points={item.offer}/>
    <footer class="row">
      <small class="muted">"Waiting since {locale.date(item.since, :month_and_day)}"</small>
      <a
        class="button end"
        href="/log?tag={item.details.tag}"
        aria-label="I mended this: {item.details.tag}"
      >
        "I mended this"
      </a>
    </footer>
  </li>
}
