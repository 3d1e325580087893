// Small pieces that describe a season.
import locale
import ../../share/season_stages { SeasonStage }
import ../../src/model/season { Season }
import ../../src/standings { Standing }

pub fn dates_text(season: Season) -> Text {
  first = locale.date(season.first_day)
  if season.last_day == season.first_day {
    first
  } else {
    "{first} to {locale.date(season.last_day)}"
  }
}

// As in "Ann, Bo and Di".
pub fn names_text(standings: [Standing]) -> Text {
  names = standings.map(it => it.person.name)
  if names.size <= 1 { return names.join("") }
  "{names[..names.size - 1].join(", ")} and {names[names.size - 1]}"
}

pub view StageBadge(stage: SeasonStage) { <span class="badge {stage.tone}">{stage.label}</span> }
