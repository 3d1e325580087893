// The tests behind the rules on seasons and their logbook.
import time { Date }
import server/saved_state { Tx }
import ../../share/typed_text { name_key }
import ../state { State }

pub fn leaves_seasons_alone(before: State, after: State) -> Bool {
  after.seasons.all_changes(before.seasons, (_, _, _) => false)
}

// Points, offers and the all-time league are worked out from the items alone.
pub fn keeps_seasons_from_items(before: State, after: State) -> Bool {
  leaves_seasons_alone(before, after) or after.items.all_changes(before.items, (_, _, _) => false)
}

pub fn declares_only_when_ready(before: State, after: State, tx: Tx, today: Date) -> Bool {
  after.seasons.all_changes(before.seasons, (_, _, new_season) => {
    season = new_season else return true
    declared = season.declaration else return true
    declared.author_id == tx.user_id
      and declared.date == today
      and Int(today.day_number()) - Int(season.details.last_day.day_number()) > 30
  })
}

pub fn keeps_seasons_apart(before: State, after: State) -> Bool {
  after.seasons.all_changes(before.seasons, (id, old_season, new_season) => {
    season = new_season?.details else return true
    if old_season?.details == season { return true }
    after.seasons.all().to_list().all(((other_id, other)) => {
      other_id == id
        or other.details.last_day.day_number() < season.first_day.day_number()
        or season.last_day.day_number() < other.details.first_day.day_number()
    })
  })
}

pub fn gives_out_only_free_names(before: State, after: State) -> Bool {
  after.seasons.all_new_values(
    before.seasons,
    season => Text(season.details.name),
    name => after.seasons.count_by(it => it.name, name_key(name)) == 1,
  )
}

pub fn logs_each_change(before: State, after: State) -> Bool {
  after.seasons.all_changes(before.seasons, (id, was, now) => {
    season = if now is none { was?.details } else { now?.details }
    after.season_logbook.total_change(before.season_logbook, entry => {
      if entry.season_id == id and entry.season == season { 1 } else { 0 }
    }) > 0
  })
}

pub fn only_adds_signed_entries(before: State, after: State, tx: Tx, today: Date) -> Bool {
  after.season_logbook.all_changes(before.season_logbook, (_, was, now) => {
    was is none and now?.author_id == tx.user_id and now?.date == today
  })
}
