// Days in 2027, and the server's clock. A scene starts at 7 pm on Monday 1 March in Queensland.
import time
import server/scenarios { checkpoint }
import ../../share/queensland
import ../schedule { Days }

pub fn march(day: Int) -> time.Date { time.Date.of(2027, 3, day) else never }
pub fn june(day: Int) -> time.Date { time.Date.of(2027, 6, day) else never }
pub fn september(day: Int) -> time.Date { time.Date.of(2027, 9, day) else never }

// These days are in June.
pub fn between(first: Int, last: Int) -> Days { Days { first: june(first), last: june(last) } }
pub fn onward(first: Int) -> Days { Days { first: june(first), last: none } }

// Sets the server's clock to this time of day in Queensland.
pub fn skip_to(day: time.Date, time_of_day: Duration) {
  scenarios.move_clock(day.start_of_day() - 10h + time_of_day - server_time())
}

pub fn tomorrow() -> time.Date { queensland.date(server_time() + 24h) }

fn server_time() -> Moment { Moment.checked_from_ms(checkpoint().at) else never }
