// Every date in the app is Queensland's, wherever the server or the reader is.
import time
import zone

// Queensland is ten hours ahead of UTC all year, since it has no daylight saving.
pub fn date(moment: Moment) -> time.Date { time.date(moment + 10h) }

// As in "Tuesday 2 March".
pub fn day_name(day: time.Date) -> Text { zone.format("%A %-d %B", day.start_of_day()) }
