type Minute = Int where 0 <= it <= 40

fn periods_between(ends: [(Minute, Minute)]) -> List<Period> {
  ends.map(((a, b)) => Period { from: min(a, b), until: max(a, b) })
}

fn is_in(periods: [Period], minute: Int) -> Bool {
  periods.any(period => period.from <= minute < period.until)
}

test "a union has the same minutes, in periods that don't touch" (ends: List<(Minute, Minute)>) {
  periods = periods_between(ends)
  union = Periods.union(periods).list
  for minute in 0..=40 { expect is_in(union, minute) == is_in(periods, minute) }
  for at, period in union {
    expect period.from < period.until and (at == 0 or union[at - 1].until < period.from)
  }
}

test "minutes are counted as they would be one by one" (
  ends: List<(Minute, Minute)>,
  other_ends: List<(Minute, Minute)>,
  since: Minute,
) {
  these = periods_between(ends)
  others = periods_between(other_ends)
  expect Periods.union(these).minutes_since(since, outside: Periods.union(others))
    == List.filled_by(40, minute => minute).count(minute => {
      minute >= since and is_in(these, minute) and not is_in(others, minute)
    })
}
