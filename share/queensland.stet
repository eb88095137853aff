// Every date in the app is Queensland's, wherever the server or the reader is.
import time
import zone

// Queensland is ten hours ahead of UTC all year, since it has no daylight saving.
pub fn date(moment: Moment) -> time.Date {
  claim if is_dated(moment) {
    every day: time.Date { (day < result) == is_over(day, moment) }
  }

  time.date(moment + 10h)
}

pub fn tomorrow(now: Moment) -> time.Date { date(now + 24h) }

// From 1970 to 9999, which is where the calendar ends.
pub spec fn is_dated(moment: Moment) -> Bool { 0 <= moment.micros() < 253_400_000_000_000_000 }

// Midnight in Queensland is at 14:00 UTC.
pub spec fn is_over(day: time.Date, now: Moment) -> Bool {
  now.micros() >= (day.day_number() * 24 + 14) * 3_600_000_000
}

// This is negative for a day that has passed.
pub fn days_until(day: time.Date, now: Moment) -> Int {
  Int(day.day_number()) - date(now).day_number()
}

// Days are shown without their year, so a mistyped year has to be caught as it's entered.
pub const max_days_ahead = 90

// As in "Tuesday 2 March".
pub fn day_name(day: time.Date) -> Text { zone.format("%A %-d %B", day.start_of_day()) }
