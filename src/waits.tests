import ./plan { Plan }
import ./samples { bay_and_womens_single, men, one_day, one_person, patient, wait_of, ward_of }

fn last_wait(plan: Plan) -> List<(Cause, Int)> { wait_of(plan, plan.arrivals.size - 1) }

test "a wait is split among a full hospital, cleaning, a porter and the trip" {
  var plan = one_day([ward_of([1])], [patient(0, care_minutes: 90), patient(5)])
  plan.porters = [one_person(0, 1), one_person(137, 1)]
  expect last_wait(plan) == [(:no_bed, 95), (:cleaning, 30), (:porter, 7), (:trip, 10)]
}

test "a wait that never ends is counted to the end of the run" {
  plan = one_day([ward_of([1]), ward_of([1])], [patient(0), patient(100, wards: [1]), patient(40)])
  expect last_wait(plan) == [(:no_bed, 1340), (:wrong_ward, 60)]
  expect last_wait(one_day([ward_of([1])], [patient(1437)])) == [(:trip, 3)]
}

test "someone who joins a line isn't charged for the time before they came" {
  plan = one_day([ward_of([2])], [patient(0), patient(40, men), patient(1000, men)])
  expect last_wait(plan) == [(:room_restriction, 440)]
}

test "a minute in which two of a patient's wards have a vacancy counts once" {
  // A woman has each bay, and their other beds are vacant until 300 and 200, and from 610 and 710.
  arrivals = [
    patient(0),
    patient(0, wards: [1]),
    patient(300, care_minutes: 300),
    patient(200, care_minutes: 500, wards: [1]),
    patient(100, men, wards: [0, 1, 0]),
  ]

  plan = one_day([ward_of([2]), ward_of([2])], arrivals)
  expect last_wait(plan) == [(:no_bed, 310), (:room_restriction, 1030)]
}

test "a wait for a porter to make a move counts as one for the room" {
  var plan = one_day([bay_and_womens_single()], [patient(0), patient(100, men)])
  plan.porters = [one_person(0, 60)]
  expect last_wait(plan) == [(:room_restriction, 1340)]
}
