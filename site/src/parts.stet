// Small pieces that several screens draw.
import avatar { Avatar }
import icons { Icon }
import ../../share/ripening { provisional_days }
import ../../src/model/item { Details }
import ../../src/model/repair { Status }
import ../../src/model/score { Score }
import ../../src/shown { Person }
import ./kind_icon { KindIcon }

pub fn points_text(points: Int) -> Text { points.with_noun("point", "points") }

pub fn describe(details: Details) -> Text {
  if details.model.is_blank() {
    details.kind.label
  } else {
    "{details.kind.label} · {details.model}"
  }
}

// Repairs that are still ripening aren't counted either way.
pub fn lasted_text(score: Score) -> Text {
  decided = score.lasted_count + score.failed_count
  if decided == 0 { "–" } else { "{score.lasted_count} of {decided}" }
}

pub view PersonLink(person: Person) {
  <a class="person" href="/volunteers/{person.id}">
    <Avatar name={person.name}/><span class="name">{person.name}</span>
  </a>
}

// One figure in a `dl.stats`. Its swatch is the key to the colors of the bars below.
pub view Stat(label: Str, swatch: Literal? = none, children: view()) {
  <div>
    <dt>
      if swatch is some(color) { <span class="swatch {color}"></span> }
      {label}
    </dt>
    <dd>children()</dd>
  </div>
}

pub view ItemHeading(id: Str, details: Details) {
  <div class="row item-heading">
    <KindIcon kind={details.kind}/>
    <hgroup>
      <h3><a href="/equipment/{id}">{details.tag}</a></h3>
      <p>{describe(details)}</p>
    </hgroup>
  </div>
}

pub view Offer(points: Int) {
  if points > 0 {
    <p class="offer"><Icon name={icons.gift}/>"{points_text(points)} on offer"</p>
  }
}

pub table status_label(status: Status) -> Str {
  :waiting     => "Awaiting inspection"
  :sent_back   => "Sent back"
  :provisional => "Provisional"
  :secure      => "Secure"
  :cancelled   => "Cancelled"
}

table status_tone(status: Status) -> Literal {
  :waiting or :sent_back => ""
  :provisional           => "warning"
  :secure                => "success"
  :cancelled             => "danger"
}

pub view StatusBadge(status: Status) {
  <span class="badge {status_tone(status)}">{status_label(status)}</span>
}

// A notch for each of the thirty days, filled for those that have come.
pub view RipeningBar(day: Int) {
  <span class="ripening-bar" role="img" aria-label="Day {day} of {provisional_days}">
    <span style.width="{F64(day.clamp(0, provisional_days)) * 100.0 / F64(provisional_days)}%"></span>
  </span>
}
