// Helpers that the tests of several modules share.
import time

// Returns the date that's this many days after 2026-01-01.
pub fn day(number: Int) -> time.Date {
  time.Date { year: 2026, month: 1, day: 1 }.plus_days(number) else panic("that's a date")
}
