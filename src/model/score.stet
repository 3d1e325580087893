// What some repairs add up to. It's only saved in a season's declared results.
import time { Date }

pub data Score {
  secure: Int = 0,
  provisional: Int = 0,
  lasted_count: Int = 0,
  failed_count: Int = 0,
  next_safe_on: Date? = none,
}
