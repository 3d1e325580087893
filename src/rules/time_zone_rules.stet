// The tests behind the rules on the time zone.
import time { Date }
import server/saved_state { Tx }
import ../state { State }

// The other rules go by today's date, so whatever one day closes would reopen if it went back.
pub fn keeps_past_days_over(before: State, after: State, tx: Tx, today: Date) -> Bool {
  after.time_zone == before.time_zone or before.items.size() == 0 or after.today(tx.now) >= today
}
