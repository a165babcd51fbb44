// The dates that a report is about.
import time

// `today` is the report's date. With no `since`, no walk is left out, not even a later one.
pub data Period { since: time.Date? = none, today: time.Date }

pub fn Period.leaves_out(self, date: time.Date) -> Bool {
  first = @since else return false
  not (first <= date <= @today)
}
