// Dates for tests. Their clock starts on 1 March 2027, just after 09:00 UTC.
import clock { FakeClock }
import time { Date }

pub fn in_2027(month: Int, day: Int) -> Date {
  Date.of(2027, month, day) else panic("that's a date")
}

pub fn days_ago(days: Int) -> Date {
  Date.of(2027, 3, 1)?.plus_days(-days) else panic("that's a date")
}

// A clock that starts at another time in UTC, as in `clock_at("2027-04-01", "12:00")`.
pub fn clock_at(date: Str, time_of_day: Str) -> FakeClock {
  start = time.parse("{date}T{time_of_day}:00Z") else panic("that's a date and a time")
  FakeClock { ms: start.ms() }
}
