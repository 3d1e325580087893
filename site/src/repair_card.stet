// One repair in an item's history: what was done, what the checker found, and how it has lasted.
import avatar { Avatar }
import icons { Icon }
import locale
import ../../share/grades { Grade }
import ../../share/ripening { days_since, provisional_days }
import ../../src/cards { Card, Move, Regrade }
import ../../src/seasons { RepairSeason }
import ../../src/shown { Finding, ShownRepair }
import ./parts { RipeningBar, StatusBadge, points_text }

// The children are its buttons.
pub view RepairCard(card: Card, children: view()) {
  Card { repair, move, regrade, season } = card

  <li class="card stack repair">
    <header class="row">
      <Avatar name={repair.repairer.name}/>
      <hgroup>
        <h3>{repair.repairer.name}</h3>
        <p>"Repair {repair.number}, logged {locale.date(repair.date)}"</p>
      </hgroup>
      <div class="row end">
        if repair.grade is not none {
          <strong class="points {repair.status.name}">{points_text(repair.points)}</strong>
        }
        <StatusBadge status={repair.status}/>
      </div>
    </header>
    <p class="written">{repair.work}</p>
    if move is not none or repair.inspection is not none {
      <ul class="findings">
        if move is some(latest) { <MoveLine move={latest}/> }
        if repair.inspection is some(inspection) {
          <InspectionLine repair={repair} inspection={inspection} passed_as={regrade?.passed_as}/>
          if regrade is some(latest) { <RegradeLine repair={repair} regrade={latest}/> }
          if season is some(its) { <SeasonLine season={its}/> }
          <OutcomeLine repair={repair} inspection={inspection}/>
        }
      </ul>
    }
    children()
  </li>
}

view MoveLine(move: Move) {
  <li>
    <Icon name={icons.arrow_right_left}/>
    <p>
      "Moved from {move.parties.from} to {move.parties.to} by {move.author} on {locale.date(move.date)}."
    </p>
  </li>
}

// `passed_as` is the inspector's own grade, if the repair has been regraded since.
view InspectionLine(repair: ShownRepair, inspection: Finding, passed_as: Grade?) {
  live signature = "by {inspection.author} on {locale.date(inspection.date)}"

  <li>
    <Icon name={if repair.grade is none { icons.clipboard_x } else { icons.clipboard_check }}/>
    <div>
      if passed_as is some(grade) {
        <p>"Passed as {grade.label} {@signature}."</p>
      } else if repair.grade is some(grade) {
        <Grading repair={repair} grade={grade} deed="Passed {@signature}"/>
      } else {
        <p>"Sent back {@signature}."</p>
      }
      if not inspection.note.is_blank() { <q class="written">{inspection.note}</q> }
    </div>
  </li>
}

view RegradeLine(repair: ShownRepair, regrade: Regrade) {
  grade = repair.grade else return
  deed = "Regraded by {regrade.author} on {locale.date(regrade.date)}"

  <li>
    <Icon name={icons.pencil}/>
    <div><Grading repair={repair} grade={grade} deed={deed}/></div>
  </li>
}

view SeasonLine(season: RepairSeason) {
  <li>
    <Icon name={icons.calendar_range}/>
    <p>"It belongs to " <a href="/seasons/{season.id}">{season.name}</a> "."</p>
  </li>
}

// Who gave the repair its grade, and how its points add up.
view Grading(repair: ShownRepair, grade: Grade, deed: Str) {
  live added = repair.points - repair.inherited

  <p>
    "{deed}. {grade.label}: "
    if @added < grade.points { "{@added} of its " }
    {points_text(grade.points)}
    if repair.inherited > 0 { ", plus {repair.inherited} from the offer." } else { "." }
  </p>
  if @added < grade.points {
    <p>
      if @added == 0 { "The grade added nothing, " } else { "The grade added only {@added}, " }
      "since {repair.repairer.name}'s own {repair.own_best} was already in the offer."
    </p>
  }
}

view OutcomeLine(repair: ShownRepair, inspection: Finding) {
  safe_on = locale.date(repair.safe_on else return)

  <li>
    if repair.comeback is some(comeback) {
      <Icon name={icons.undo_2}/>
      <div>
        <p>
          "Came back on {locale.date(comeback.date)}, day {days_since(inspection.date, comeback.date)}, "
          if repair.status is :cancelled {
            "so its points went on offer."
          } else {
            "and kept its points."
          }
        </p>
        <q class="written">{comeback.note}</q>
      </div>
    } else if repair.status is :provisional {
      <Icon name={icons.hourglass}/>
      <div>
        <p>"Day {repair.day} of {provisional_days}. Safe on " <strong>{safe_on}</strong> "."</p>
        <RipeningBar day={repair.day}/>
      </div>
    } else {
      <Icon name={icons.shield_check}/>
      <p>"Safe since {safe_on}."</p>
    }
  </li>
}
