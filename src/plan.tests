import ./samples { one_day, patient, ward_of }

// The field that's refused once `change` is made to a good plan.
fn refused(change: fn(edit Plan)) -> Text {
  var plan = one_day([ward_of([1, 4])], [patient(0), patient(5)])
  change(edit plan)
  plan.validate() catch e { return e.field }
  "nothing"
}

test "a good plan is accepted, even with no wards, patients or staff" {
  expect refused((edit plan) => plan.move_limit = 0) == "nothing"
  Plan { ..one_day([], []), cleaners: [], porters: [] }.validate()
}

test "a refusal gives the value and its range" {
  expect one_day([ward_of([1])], [patient(0, wards: [0, 1])]).validate() fails OutOfRange {
    field: "arrivals[0].need.wards[1]",
    value: 1,
    low: 0,
    high: 0,
    reason: "",
  }
}

test "an arrival is refused if the plan has no wards, whichever they list" {
  wards: List<Int> = each([0], [-1], [])
  expect one_day([], [patient(0, wards: wards)]).validate() fails OutOfRange {
    field: "the size of wards",
    reason: "arrivals[0] needs a ward, but the plan has no wards",
    ..,
  }
}

test "the plan's own numbers are checked" {
  expect refused((edit plan) => plan.hours = each(0, Int.max_value())) == "hours"
  expect refused((edit plan) => plan.clean_minutes = 0) == "clean_minutes"
  expect refused((edit plan) => plan.deep_clean_minutes = 0) == "deep_clean_minutes"
  expect refused((edit plan) => plan.trip_minutes = 0) == "trip_minutes"
  expect refused((edit plan) => plan.move_limit = -1) == "move_limit"
}

test "wards are checked" {
  expect refused((edit plan) => plan.wards[0].rooms[1].beds = 0) == "wards[0].rooms[1].beds"
  expect refused((edit plan) => plan.wards[0].habit.rounds = [10_080]) == "wards[0].habit.rounds[0]"
  expect refused((edit plan) => plan.wards[0].habit.delays = [0, -1]) == "wards[0].habit.delays[1]"
  expect refused((edit plan) => plan.wards[0].rooms[0].closures = [Period { from: -1, until: 4 }])
    == "wards[0].rooms[0].closures[0].from"
  expect refused((edit plan) => plan.wards[0].rooms[0].closures = [Period { from: 5, until: 4 }])
    == "wards[0].rooms[0].closures[0].until"
}

test "an escalation room's times are checked" {
  expect refused((edit plan) => plan.wards[0].rooms[1].escalation = Escalation {
    trigger: each(-1, largest + 1),
    length: 720,
  }) == "wards[0].rooms[1].escalation.trigger"

  expect refused((edit plan) => plan.wards[0].rooms[1].escalation = Escalation {
    trigger: 240,
    length: each(0, largest + 1),
  }) == "wards[0].rooms[1].escalation.length"

  expect refused((edit plan) => plan.wards[0].rooms[1].escalation = Escalation {
    trigger: 0,
    length: 1,
  }) == "nothing"
}

test "shifts are checked" {
  expect refused((edit plan) => plan.cleaners[0].start = 1440) == "cleaners[0].start"
  expect refused((edit plan) => plan.porters[0].minutes = each(0, 1441)) == "porters[0].minutes"
  expect refused((edit plan) => plan.porters[0].people = -1) == "porters[0].people"
}

test "arrivals are checked" {
  expect refused((edit plan) => plan.arrivals[1].minute = -1) == "arrivals[1].minute"
  expect refused((edit plan) => plan.arrivals[1].care_minutes = each(0, Int.max_value()))
    == "arrivals[1].care_minutes"
  expect refused((edit plan) => plan.arrivals[1].need.wards = [])
    == "the size of arrivals[1].need.wards"
}

type Minute = Int where 0 <= it <= 40

test "closures are joined into periods that don't touch" (ends: List<(Minute, Minute)>) {
  closures = ends.map(((a, b)) => Period { from: min(a, b), until: max(a, b) })
  periods = RoomPlan { beds: 1, closures }.closed_periods()
  for minute in 0..=40 {
    expect periods.any(period => period.from <= minute < period.until)
      == closures.any(closure => closure.from <= minute < closure.until)
  }

  for at, period in periods {
    expect period.from < period.until and (at == 0 or periods[at - 1].until < period.from)
  }
}
