// One item: what it needs now, and every repair that it has had.
import locale
import ../../src/equipment
import ../../src/shown { ShownItem }
import ./parts { KindIcon, Offer, describe }
import ./repair_card { RepairCard }
import ./shell { Shell }

view ItemScreen(id: Text) at "/equipment/{id}" in Shell {
  live item = await Server.equipment.one(id)

  <title>{@item.details.tag}</title>
  <header>
    <div class="row item-heading">
      <KindIcon kind={@item.details.kind}/>
      <hgroup>
        <h1>{@item.details.tag}</h1>
        <p>{describe(@item.details)}</p>
      </hgroup>
    </div>
  </header>
  <CurrentStage item={@item}/>
  <div class="columns">
    <section class="wide">
      <h2>"Repairs"</h2>
      if @item.repairs.is_empty() { <p class="empty">"Nobody has repaired this item yet."</p> }
      <ul class="cards">
        for repair in @item.repairs.reversed() key repair.number {
          <RepairCard repair={repair}/>
        }
      </ul>
    </section>
  </div>
}

view CurrentStage(item: ShownItem) {
  <div class="card row stage">
    <div class="stack">
      <p class="status {item.stage.tone}">"{item.stage.label} since {locale.date(item.since)}"</p>
      if item.stage is not :in_use { <p class="written fault">{item.fault}</p> }
      <Offer points={item.offer}/>
    </div>
  </div>
}
