fn june(day: Int) -> Date { Date.of(2027, 6, day) else never }

fn run_of(first: Int, last: Int?, limit: Limit) -> Run {
  Run { days: Days { first: june(first), last: last.map(june) }, setting: Setting { limit } }
}

test "a limit inside another splits it, and a run that has begun is listed from today" {
  (outer, inner) = (run_of(8, none, 0), run_of(10, 11, 20))
  schedule = Schedule {}.replacing(outer.days, outer.setting).replacing(inner.days, inner.setting)
  expect schedule.runs_from(june(7)) == [run_of(8, 9, 0), run_of(10, 11, 20), run_of(12, none, 0)]
  expect schedule.runs_from(june(11)) == [run_of(11, 11, 20), run_of(12, none, 0)]
  expect schedule.runs_from(june(30)) == [run_of(30, none, 0)]
}

type Day = Int where 1 <= it <= 8
type Choice = cleared | stopped | slowed | cleared_by_officer | stopped_by_officer
data Change { first: Day, last: Day?, choice: Choice }

fn setting_of(choice: Choice) -> Setting {
  match choice {
    :cleared => Setting {}
    :stopped => Setting { limit: 0 }
    :slowed => Setting { limit: 20 }
    :cleared_by_officer => Setting { reason: "Back at work" }
    :stopped_by_officer => Setting { limit: 0, reason: "Sold the farm" }
  }
}

test "a schedule matches writing each change over a calendar" (changes: List<Change>, today: Day) {
  var schedule = Schedule {}, calendar = List.filled(11, Setting {})
  for change in changes {
    (first, setting) = (min(change.first, change.last else 8), setting_of(change.choice))
    last = change.last.map(day => max(change.first, day))
    days = Days { first: june(first), last: last.map(day => june(day)) }
    schedule = schedule.replacing(days, setting)
    for day in first..=(last.map(day => Int(day)) else 10) { calendar[day] = setting }

    // Saying it again changes nothing.
    expect schedule.replacing(days, setting) == schedule
  }

  runs = schedule.runs_from(june(today))
  for day in 1..=10 {
    expect schedule.on(june(day)) == calendar[day]
    is_listed = day >= today and calendar[day] != Setting {}
    expect runs.filter(run => run.days.has(june(day))).map(run => run.setting)
      == if is_listed { [calendar[day]] } else { [] }
  }

  // They're in order, and no two could be joined.
  for i in 1..runs.size {
    next_day = runs[i - 1].days.last?.plus_days(1) else panic("a run follows one with no end")
    expect next_day < runs[i].days.first or runs[i - 1].setting != runs[i].setting
    expect next_day <= runs[i].days.first
  }
}
