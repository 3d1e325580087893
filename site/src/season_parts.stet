// Small pieces that describe a season.
import locale
import ../../share/season_stages { SeasonStage }
import ../../src/model/season { Season }

pub fn dates_text(season: Season) -> Text {
  first = locale.date(season.first_day)
  if season.last_day == season.first_day {
    first
  } else {
    "{first} to {locale.date(season.last_day)}"
  }
}

pub view StageBadge(stage: SeasonStage) { <span class="badge {stage.tone}">{stage.label}</span> }
