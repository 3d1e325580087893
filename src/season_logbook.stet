// Reading the seasons' logbook, which `State.log_season` writes. The newest entry comes first.
import time { Date }
import server/backend { User }
import ./account { name_of }
import ./model/season { Season, SeasonEntry, SeasonEvent }
import ./state { State }

pub data ShownSeasonEntry {
  key id: Text,
  author: Text,
  date: Date,
  event: SeasonEvent,
  season: Season,
}

pub fn of_season(db: State, id: Str) -> List<ShownSeasonEntry> {
  db.season_logbook
    .all_with_key(it => it.season, id)
    .reversed()
    .map(row => shown(db, row.key(), row.value()))
}

// A removed season has no screen to show these on.
export query of_removed(_user: User, db: State) -> List<ShownSeasonEntry> {
  db.season_logbook.all()
    .reversed()
    .to_list()
    .filter(((_, entry)) => not db.seasons.has(entry.season_id))
    .map(((id, entry)) => shown(db, id, entry))
}

fn shown(db: State, id: Str, entry: SeasonEntry) -> ShownSeasonEntry {
  SeasonEntry { author_id, date, event, season, .. } = entry
  ShownSeasonEntry { id, author: name_of(db, author_id), date, event, season }
}
