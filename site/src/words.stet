// The wording that several screens share.
import time
import ../../share/handing_back { Limit }
import ../../share/methods { Method }
import ../../share/queensland
import ../../src/schedule { Days }

pub fn bins(count: Int) -> Text { count.with_noun("bin", "bins") }

pub fn day(date: time.Date) -> Text { queensland.day_name(date) }

pub fn days(run: Days) -> Text {
  last = run.last else return "From {day(run.first)} on"
  if last == run.first { day(last) } else { "{day(run.first)} to {day(last)}" }
}

pub fn limit(most: Limit?) -> Text {
  match most {
    none => "No limit"
    some(0) => "Not cutting"
    some(count) => "Up to {bins(count)}"
  }
}

// This rounds down, so that it says 100% only when nothing is missing.
pub fn percent(part: Int, whole: Int) -> Int {
  if part >= whole { 100 } else { part * 100 / whole }
}

pub fn shortfall(got: Int, need: Int) -> Text {
  if got >= need { "need met" } else { "{(need - got).with_commas()} short" }
}

pub fn severity(available: Int, total_need: Int) -> Text {
  if available >= total_need { return "Enough for everyone" }
  "{shortfall(available, total_need)}, enough for {percent(available, total_need)}% of the need"
}

pub fn from_the_office(reason: Str) -> Text { "From the traffic office: “{reason}”" }

pub table in_sentence(method: Method) -> Literal {
  :proportional => "proportional shares"
  :equal_bins   => "equal bins"
  :equal_cuts   => "equal cuts"
}

pub table how_it_works(method: Method) -> Str {
  :proportional => "Everyone gets the same fraction of their need."
  :equal_bins   => "Everyone gets the same number of bins, up to their need."
  :equal_cuts   => "Everyone loses the same number of bins, down to zero."
}

pub table who_it_suits(method: Method) -> Str {
  :proportional => "Big and small farms slow down at the same rate."
  :equal_bins   => "Small farms keep cutting, and big farms carry the shortage."
  :equal_cuts   => "Big farms keep cutting, and a small farm can be left with nothing."
}
