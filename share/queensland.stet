// Every date in the app is Queensland's, wherever the server or the reader is.
import time

// Queensland is ten hours ahead of UTC all year, since it has no daylight saving.
pub fn date(moment: Moment) -> time.Date { time.date(moment + 10h) }
