// One grower's limits in one ballot, day by day.
import time { Date }
import ../share/handing_back { Limit }
import ./stage { Reason }

// Both ends are included, and with no last day they go on for good.
pub data Days { first: Date, last: Date? }

pub fn Days.has(self, day: Date) -> Bool {
  claim result == (@first <= day and not (@last is some(end) and end < day))

  @first <= day and day <= (@last else day)
}

// What holds on a day. It has a reason if an officer set or cleared the limit.
pub data Setting { limit: Limit? = none, reason: Reason? = none }

// A setting lasts from its step's day until the next step's.
pub data Step { from: Date, setting: Setting }

pub data Schedule { steps: List<Step> = [] }
  where every i in 1..steps.size { steps[i - 1].from < steps[i].from }

// How many of the steps have begun by that day.
fn Schedule.begun_by(self, day: Date) -> Size {
  claim result <= @steps.size
  claim every i in 0..@steps.size { (i < result) == (@steps[i].from <= day) }

  @steps.partition_point(it => it.from <= day)
}

pub fn Schedule.on(self, day: Date) -> Setting {
  claim if @steps.is_empty() or day < @steps[0].from { result == Setting {} }
  claim every i, step in @steps {
    if step.from <= day and (i + 1 == @steps.size or day < @steps[i + 1].from) {
      result == step.setting
    }
  }

  begun = @begun_by(day)
  if begun == 0 { Setting {} } else { @steps[begun - 1].setting }
}

// Starts `setting` on that day, in place of all that was to come. No step is added if it already
// holds, so that neighbouring days that agree are one run.
fn Schedule.switching(self, from: Date, setting: Setting) -> Schedule {
  claim every day: Date {
    result.on(day) == if from <= day { setting } else { @on(day) }
  }

  eve = from.plus_days(-1) else panic("the calendar has run out")
  var steps: List<Step> = @steps[..@begun_by(eve)]
  if @on(eve) != setting { steps.push(Step { from, setting }) }
  Schedule { steps }
}

pub fn Schedule.replacing(self, days: Days, setting: Setting) -> Schedule {
  require days.has(days.first)
  claim every day: Date {
    result.on(day) == if days.has(day) { setting } else { @on(day) }
  }

  started = @switching(days.first, setting)
  last = days.last else return started
  next_day = last.plus_days(1) else panic("the calendar has run out")
  prove every day: Date { (last < day) == (next_day <= day) }
  started.switching(next_day, @on(next_day)).rejoining(self, next_day)
}

// Goes on with the other's steps, after a day on which the two agree.
fn Schedule.rejoining(self, other: Schedule, from: Date) -> Schedule {
  proved require @on(from) == other.on(from)
  claim every day: Date {
    result.on(day) == if from <= day { other.on(day) } else { @on(day) }
  }

  Schedule { steps: @steps[..@begun_by(from)] + other.steps[other.begun_by(from)..] }
}

pub data Run { days: Days, setting: Setting }

// Whether `runs` gives the setting of each day from `today` on that has one, and says nothing else.
pub spec fn Schedule.has_runs(self, runs: [Run], today: Date) -> Bool {
  every day: Date {
    every run in runs {
      if run.days.has(day) { today <= day and run.setting == @on(day) }
    } and (day < today or @on(day) == Setting {} or any run in runs { run.days.has(day) })
  }
}

// The days from `today` on that have a limit or a reason, in order.
pub fn Schedule.runs_from(self, today: Date) -> List<Run> {
  claim @has_runs(result, today)

  var runs = List<Run>()
  for i, step in @steps {
    // The runs so far are right, and leave out no day that the earlier steps cover.
    invariant every run in runs {
      every day: Date {
        if run.days.has(day) { today <= day and run.setting == @on(day) }
      }
    }

    invariant every day: Date {
      if today <= day and @begun_by(day) <= i and @on(day) != Setting {} {
        any run in runs { run.days.has(day) }
      }
    }

    last = @steps.get(i + 1).map(next => next.from.plus_days(-1) else never)
    days = Days { first: if step.from < today { today } else { step.from }, last }
    if step.setting != Setting {} and days.has(days.first) {
      runs.push(Run { days, setting: step.setting })
    }
  }

  runs
}
