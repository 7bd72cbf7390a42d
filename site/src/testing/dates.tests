// Dates for tests. Their clock starts on 1 March 2027, just after 09:00 UTC.
import time { Date }

pub fn in_2027(month: Int, day: Int) -> Date {
  Date.of(2027, month, day) else panic("that's a date")
}

pub fn days_ago(days: Int) -> Date {
  Date.of(2027, 3, 1)?.plus_days(-days) else panic("that's a date")
}
