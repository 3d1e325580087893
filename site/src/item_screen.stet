// One item: what it needs now, and every repair that it has had.
import calls
import icons { Icon }
import locale
import ../../src/cards { Card }
import ../../src/equipment
import ../../src/logbook
import ../../src/shown { ShownItem }
import ./corrections { Corrections }
import ./inspection_form { InspectionForm }
import ./item_forms { DetailsDialog }
import ./kind_icon { KindIcon }
import ./logbooks { ItemLogbook }
import ./parts { Offer, describe }
import ./repair_card { RepairCard }
import ./shell { Shell }

view ItemScreen(id: Text) at "/equipment/{id}" in Shell {
  live item = await Server.equipment.one(id)
  live entries = await Server.logbook.of_item(id)

  <title>{@item.details.tag}</title>
  <header>
    <div class="row item-heading">
      <KindIcon kind={@item.details.kind}/>
      <hgroup>
        <h1>{@item.details.tag}</h1>
        <p>{describe(@item.details)}</p>
      </hgroup>
    </div>
    <div class="row"><ItemButtons item={@item}/></div>
  </header>
  <CurrentStage item={@item}/>
  <div class="columns">
    <section class="wide">
      <h2>"Repairs"</h2>
      if @item.repairs.is_empty() { <p class="empty">"Nobody has repaired this item yet."</p> }
      <ul class="cards">
        for card in @item.repairs.reversed() key card.repair.number {
          <RepairCard card={card}>
            if card.repair.number == @item.repairs.size {
              if @item.allowed.has(:inspect) { <InspectionForm item={@item}/> }
              <Corrections item={@item} repair={card.repair} key={@item.repair_key}/>
            }
          </RepairCard>
        }
      </ul>
      <p class="muted written booking">
        "Booked in by {@item.booking.author} on {locale.date(@item.booking.date)}: "
        <q>{@item.booking.note}</q>
      </p>
    </section>
    <section>
      <h2>"Logbook"</h2>
      <ItemLogbook entries={@entries}/>
    </section>
  </div>
}

view ItemButtons(item: ShownItem<Card>) {
  live decision = calls.deciding_on(item.version)
  var is_editing = false

  if item.allowed.has(:edit_details) {
    <button class="ghost" on.click={@is_editing = true}>
      <Icon name={icons.pencil}/>"Edit details"
    </button>
  }
  if item.allowed.has(:retire) {
    <button class="ghost" on.click={await Server.equipment.retire(@decision.seen)}>
      <Icon name={icons.archive}/>"Retire it"
    </button>
  }
  if item.allowed.has(:bring_back) {
    <button on.click={await Server.equipment.bring_back(@decision.seen)}>"Bring it back"</button>
  }
  if @is_editing {
    <DetailsDialog item={item} on.close={@is_editing = false}/>
  }
}

view CurrentStage(item: ShownItem<Card>) {
  <div class="card row stage">
    <div class="stack">
      <p>
        <span class="badge {item.stage.tone}">{item.stage.label}</span>
        " since {locale.date(item.since)}"
      </p>
      if item.stage is not :in_use { <p class="written fault">{item.fault}</p> }
      <Offer points={item.offer}/>
    </div>
    if item.allowed.has(:log_repair) {
      <a class="button primary" href="/log?tag={item.details.tag}">
        <Icon name={icons.wrench}/>"Log a repair"
      </a>
    }
    if item.allowed.has(:record_return) {
      <a class="button" href="/return?tag={item.details.tag}">
        <Icon name={icons.undo_2}/>"Record a return"
      </a>
    }
  </div>
}
