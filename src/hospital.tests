import ./board { Census }
import ./plan { Habit, Period, Ward }
import ./samples {
  admissions, all_day, in_bed, men, one_day, one_person, patient, uses, wait_of, ward_of,
}

test "a bed is used, cleaned and used again" {
  report = run(one_day([ward_of([1])], [patient(0, care_minutes: 100), patient(5)]))
  expect report.journeys.map(journey => (journey.admitted, journey.left))
    == [(10, 110), (150, none)]
  expect report.hours[..4].map(hour => (hour.census, hour.waiting)) == [
    (Census { reserved: 1 }, 1),
    (Census { occupied: 1 }, 1),
    (Census { dirty: 1 }, 1),
    (Census { occupied: 1 }, 0),
  ]
}

test "an isolated patient's bed gets a deep clean" {
  arrivals = [patient(0, care_minutes: 100, is_isolated: true), patient(5)]
  expect admissions(one_day([ward_of([1])], arrivals)) == [10, 210]
}

test "a deep clean holds up only its bed" {
  isolated = in_bed(patient(0, care_minutes: 100, is_isolated: true), 0, 0, 0)
  plan = one_day([ward_of([2])], [isolated, patient(50)])
  expect uses(plan, 0) == [(0, :occupied), (100, :being_cleaned), (190, :no_demand)]
  expect uses(plan, 1).last() == (110, :occupied)
  expect wait_of(plan, 1) == [(:room_restriction, 50), (:trip, 10)]
}

test "patients are served in order of arrival, and a tie goes to the first in the plan" {
  expect admissions(one_day([ward_of([4])], [patient(3), patient(0), patient(0)])) == [30, 10, 20]
}

test "a bed goes to the earlier of two patients whose needs differ, wherever they're listed" {
  arrivals = [patient(0, care_minutes: 100), patient(7), patient(6, men)]
  expect admissions(one_day([ward_of([1])], arrivals)) == [10, none, 150]
}

test "a porter takes the earlier arrival first, even if they were promised their bed later" {
  arrivals = [patient(0, care_minutes: 10), patient(6, wards: [1]), patient(5)]
  var plan = one_day([ward_of([1]), ward_of([1])], arrivals)
  plan.porters = [one_person(0, 1), one_person(200, 60)]
  expect admissions(plan) == [10, 220, 210]
}

test "a cleaner starts on the earlier arrival's bed, wherever they're listed" {
  arrivals = [
    patient(0, care_minutes: 1),
    patient(0, care_minutes: 1, wards: [1]),
    patient(50),
    patient(40, wards: [1]),
  ]
  var plan = one_day([ward_of([1]), ward_of([1])], arrivals)
  plan.cleaners = [one_person(100, 100)]
  expect admissions(plan) == [10, 20, 170, 140]
}

test "someone whom no bed suits doesn't hold up the rest" {
  arrivals = [patient(0), patient(1, men), patient(2)]
  expect admissions(one_day([ward_of([4])], arrivals)) == [10, none, 20]
}

test "an arrival after the end of the run is left out" {
  expect admissions(one_day([ward_of([4])], [patient(1440), patient(1429)])) == [none, 1439]
}

test "work waits for a shift to start" {
  var plan = one_day([ward_of([1])], [patient(0, care_minutes: 100), patient(5)])
  plan.porters = [one_person(25, 1000)]
  plan.cleaners = [one_person(485, 1)]
  expect admissions(plan) == [35, 525]
}

test "a ward's habit decides when its beds come free" {
  ward = Ward { ..ward_of([1]), habit: Habit { rounds: [600], delays: [240] } }
  expect admissions(one_day([ward], [patient(0, care_minutes: 100), patient(5)])) == [10, 880]
}

// How long each of forty patients stays on after they're fit, if they arrive at these minutes.
fn delays_drawn(minute_of: fn(Size) -> Int) -> List<Int> {
  ward = Ward { ..ward_of([40]), habit: Habit { delays: [0, 60, 240] } }
  arrivals = List.filled_by(40, id => patient(minute_of(id), care_minutes: 100))
  run(one_day([ward], arrivals)).journeys.map(journey => {
    (journey.left else panic("they left")) - (journey.admitted else panic("they came")) - 100
  })
}

test "each patient draws their own delay, whenever they arrive and whichever bed they get" {
  delays = delays_drawn(id => id)
  expect Set.of(delays) == Set.of([0, 60, 240])
  expect delays_drawn(id => 500 - id) == delays
}

test "a promised bed is cleaned before one that has been dirty for longer" {
  arrivals = [
    patient(0, care_minutes: 1),
    patient(0, care_minutes: 1, wards: [1]),
    patient(50, wards: [1]),
  ]
  var plan = one_day([ward_of([1]), ward_of([1])], arrivals)
  plan.cleaners = [one_person(100, 100)]
  expect admissions(plan) == [10, 20, 140]
}

test "a patient who was promised a dirty bed takes one that's clean sooner" {
  arrivals = [
    patient(0, care_minutes: 50, is_isolated: true),
    patient(0, care_minutes: 50),
    patient(1),
  ]
  plan = Plan { ..one_day([ward_of([1, 1])], arrivals), cleaners: all_day(2) }
  expect admissions(plan) == [10, 20, 110]
}

test "a patient's own promise doesn't make an empty bay count as one that's in use" {
  arrivals = [patient(0, care_minutes: 50), patient(0, care_minutes: 50), patient(0), patient(75)]
  var plan = Plan { ..one_day([ward_of([2, 2])], arrivals), cleaners: all_day(2) }

  // The last patient is promised bed 1. Bed 0 is clean at 90, just as the other bay opens again.
  plan.wards[0].rooms[1].closures = [Period { from: 40, until: 90 }]
  expect run(plan).beds.map(bed => bed.spells.last()?.patient) == [none, none, 2, 3]
}

test "of two beds that nobody is waiting for, the one that has been dirty longer is cleaned first" {
  var plan = one_day([ward_of([2])], [patient(0, care_minutes: 50), patient(0, care_minutes: 1)])
  plan.cleaners = [one_person(100, 100)]
  expect run(plan).beds.map(bed => bed.spells.last()?.from) == [160, 130]
}
