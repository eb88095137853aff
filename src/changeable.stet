// Which days may be changed, by a limit or a short day. They run from today for an officer, or from
// tomorrow for a grower, to 90 days ahead.
import calls
import time { Date }
import ../share/queensland { max_days_ahead }
import ./schedule { Days }

// Whose call it is. An officer who uses a grower's call counts as a grower.
pub table Caller | min_days_ahead: Int | too_soon: Str {
  officer        | 0                   | "That day has already passed."
  grower         | 1                   | "Start tomorrow or later, as today's trains are out."
}

pub fn check_not_too_soon(day: Date, now: Moment, caller: Caller, field: Str? = none) {
  if queensland.days_until(day, now) < caller.min_days_ahead {
    fail calls.invalid(caller.too_soon, field: field)
  }
}

pub fn check_not_too_far(day: Date, now: Moment, field: Str) {
  if queensland.days_until(day, now) > max_days_ahead {
    fail calls.invalid("Choose a day in the next {max_days_ahead} days.", field: field)
  }
}

pub fn check_days(days: Days, now: Moment, caller: Caller) {
  claim succeeds == may_change(days, now, caller)

  check_not_too_soon(days.first, now, caller, field: "first")
  check_not_too_far(days.first, now, field: "first")
  last = days.last else return
  if last < days.first {
    fail calls.invalid("The last day can't be before the first.", field: "last")
  }

  check_not_too_far(last, now, field: "last")
}

// The part of a run of days that the caller may change now, if there is any.
pub fn part_of(run: Days, now: Moment, caller: Caller) -> Days? {
  claim is_part_of(result, run, now, caller)

  today = queensland.date(now)
  (some(earliest), some(latest)) = (
    today.plus_days(caller.min_days_ahead),
    today.plus_days(max_days_ahead),
  ) else panic("the calendar has run out")
  part = Days {
    first: if run.first < earliest { earliest } else { run.first },
    last: run.last.map(last => if last > latest { latest } else { last }),
  }

  if part.first <= (part.last else latest) { part } else { none }
}

// This has figures of its own, so that a slip in the table or in `max_days_ahead` is caught.
pub spec fn may_change(days: Days, now: Moment, caller: Caller) -> Bool {
  today = queensland.date(now).day_number()
  soonest = if caller is :officer { 0 } else { 1 }
  (first, last) = (days.first.day_number(), (days.last else days.first).day_number())
  today + soonest <= first <= last <= today + 90
}

// What's offered is accepted, and is within the run. It leaves out no day that may be changed.
pub spec fn is_part_of(part: Days?, run: Days, now: Moment, caller: Caller) -> Bool {
  (part is not some(offered) or may_change(offered, now, caller)) and every day: Date {
    if part is some(days) and days.has(day) {
      run.has(day)
    } else {
      not (run.has(day) and may_change(Days { first: day, last: day }, now, caller))
    }
  }
}
