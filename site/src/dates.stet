// The player's own date, and the daily cuts that go by it.
import locale
import time
import ./pattern { Pattern }

pub fn today() -> time.Date { locale.local_date(Clock.now()) else time.date(Clock.now()) }

pub fn todays_cut() -> Pattern { :daily(today()) }

pub fn yesterdays_cut() -> Pattern {
  :daily(today().plus_days(-1) else panic("today isn't the first day of year 0"))
}
