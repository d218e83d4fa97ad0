// A set of minutes, kept as periods, that can quickly say how many of them fall in a given time.

import ./plan { Period }

pub type Periods {
  // These are in order. None is empty, and no two touch.
  pub readonly list: List<Period> = [],
  // For each of those, the minutes in the ones before it.
  earlier_minutes: List<Int> = [],
  minutes: Int = 0,
}

pub fn Periods.new() -> Periods { Periods {} }

// The minutes that are in any of these, which may overlap and be in any order.
pub fn Periods.union(take periods: List<Period>) -> Periods {
  periods.sort_by(period => period.from)
  var union = Periods {}
  for period in periods { union.add(period) }
  union
}

// The period mustn't start before any that was added earlier.
pub fn Periods.add(edit self, period: Period) {
  if period.from == period.until { return }
  if edit @list.last() is some(last) and period.from <= last.until {
    until = max(last.until, period.until)
    @minutes += until - last.until
    last.until = until
  } else {
    @list.push(period)
    @earlier_minutes.push(@minutes)
    @minutes += period.until - period.from
  }
}

// The periods that end after `minute`. The first may start before it.
pub fn Periods.ending_after(self, minute: Int) -> [Period] {
  @list[@list.partition_point(period => period.until <= minute)..]
}

fn Periods.minutes_before(self, minute: Int) -> Int {
  at = @list.partition_point(period => period.until <= minute)
  period = @list.get(at) else return @minutes
  @earlier_minutes[at] + max(minute - period.from, 0)
}

// How many of the minutes from `since` on are in this set, and not in `outside`.
pub fn Periods.minutes_since(self, since: Int, outside: Periods = Periods {}) -> Int {
  shared = outside.ending_after(since).sum(period => {
    @minutes_before(period.until) - @minutes_before(max(period.from, since))
  })

  @minutes - @minutes_before(since) - shared
}
