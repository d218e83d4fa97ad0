import ./plan { Arrival, Period, Plan }
import ./samples {
  admissions, men, one_day, patient, wait_of, ward_of, with_closure, with_spare_bay,
}

fn two_days(rooms: [Int], arrivals: [Arrival]) -> Plan {
  Plan { ..one_day([ward_of(rooms)], arrivals), hours: 48 }
}

test "a closed room is the cause ahead of a restriction, but only if it would suit" {
  var plan = with_closure(two_days([2, 1], [patient(0)]), 0, 600)
  plan.wards[0].rooms[1].restriction = :only(men)
  expect admissions(plan) == [610] and wait_of(plan, 0) == [(:trip, 10), (:room_closed, 600)]

  plan.wards[0].rooms[0].restriction = :only(men)
  expect wait_of(plan, 0) == [(:room_restriction, 2880)]
}

test "a closed room isn't the cause while its patient would keep the waiter out" {
  plan = with_closure(two_days([2], [patient(0, men, care_minutes: 290), patient(100)]), 30, 600)
  expect admissions(plan) == [10, 610]
  expect wait_of(plan, 1) == [(:no_bed, 200), (:trip, 10), (:room_closed, 300)]
}

test "a closed room is the cause ahead of the wrong ward, but only on the waiter's own wards" {
  var plan = with_closure(two_days([1], [patient(0), patient(0, wards: [2])]), 0, 600)
  plan.wards += [ward_of([1]), ward_of([])]
  expect wait_of(plan, 0) == [(:trip, 10), (:room_closed, 600)]
  expect wait_of(plan, 1) == [(:wrong_ward, 2880)]
}

test "a dirty bed in a closed room counts, and an occupied one doesn't" {
  arrivals = [patient(0, care_minutes: 290), patient(100)]
  plan = Plan { ..with_closure(two_days([1], arrivals), 30, 600), cleaners: [] }
  expect wait_of(plan, 1) == [(:no_bed, 200), (:cleaning, 2280), (:room_closed, 300)]
}

test "patients who list the same ward have their own causes" {
  waiters = [patient(100), patient(100, men), patient(100, is_isolated: true)]
  plan = Plan { ..with_closure(two_days([2], [patient(0)] + waiters), 30, 600), hours: 10 }
  expect wait_of(plan, 1) == [(:room_closed, 500)]
  expect wait_of(plan, each(2, 3)) == [(:no_bed, 500)]
}

test "a wait of many months is split to the minute" {
  arrivals = [patient(0, men, care_minutes: 49_990), patient(7), patient(30_001)]
  var plan = Plan { ..one_day([ward_of([2]), ward_of([1])], arrivals), hours: 3000 }
  plan.wards[0].rooms[0].closures = [Period { from: 20_000, until: 170_000 }]
  plan.wards[1].rooms[0].closures = [Period { from: 35_000, until: 100_000 }]
  expect wait_of(plan, 1) == [
    (:no_bed, 15_000),
    (:wrong_ward, 15_000),
    (:room_restriction, 19_993),
    (:trip, 10),
    (:room_closed, 120_000),
  ]
  expect wait_of(plan, 2) == [
    (:no_bed, 15_000),
    (:wrong_ward, 4_999),
    (:porter, 10),
    (:trip, 10),
    (:room_closed, 120_000),
  ]
}

test "a stood-down room is no part of a wait's cause, even in a closure" {
  var plan = Plan { ..with_spare_bay([patient(0), patient(60)]), hours: 4 }
  plan.wards[0].rooms[1].closures = [Period { from: 100, until: 200 }]
  expect wait_of(plan, 1) == [(:no_bed, 180)]
}
