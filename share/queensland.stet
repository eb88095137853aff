// Every date in the app is Queensland's, wherever the server or the reader is.
import time
import zone

// Queensland is ten hours ahead of UTC all year, since it has no daylight saving.
pub fn date(moment: Moment) -> time.Date { time.date(moment + 10h) }

// This is negative for a day that has passed.
pub fn days_until(day: time.Date, now: Moment) -> Int {
  Int(day.day_number()) - date(now).day_number()
}

// Days are shown without their year, so a mistyped year has to be caught as it's entered.
pub const max_days_ahead = 90

// As in "Tuesday 2 March".
pub fn day_name(day: time.Date) -> Text { zone.format("%A %-d %B", day.start_of_day()) }
