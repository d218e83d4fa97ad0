import ./hospital
import ./plan { Plan, Shift }
import ./samples { admissions, men, one_day, one_person, patient, wait_of, ward_of, women }

// Each transfer's minute, who was moved, to which bed, and for whom.
fn transfers(plan: Plan) -> List<(Int, Int, Int, Int)> {
  hospital.run(plan).transfers
    .map(move => (move.minute, move.patient, move.to_bed, move.for_patient))
}

// A woman is alone in the only bay that a man could use, and there's a free bed for women.
fn blocked_bay() -> Plan {
  var plan = one_day([ward_of([2, 1])], [patient(0), patient(100, men)])
  plan.wards[0].rooms[1].restriction = :only(women)
  plan
}

test "emptying a bay gives its clean bed to the patient who was waiting" {
  report = hospital.run(blocked_bay())
  expect transfers(blocked_bay()) == [(100, 0, 2, 1)] and report.transfers[0].from_bed == 0
  expect report.journeys.map(journey => (journey.admitted, journey.moves)) == [(10, 1), (120, 0)]
  expect report.beds[1].spells.last()?.patient == 1
}

test "a move changes neither a patient's wait nor when they go home" {
  var plan = blocked_bay()
  plan.arrivals[0].care_minutes = 500
  journey = hospital.run(plan).journeys[0]
  expect journey.moves == 1 and journey.left == 510 and journey.wait.minutes.sum() == 10
}

test "a side room is freed for an isolated patient, and cleaned first" {
  arrivals = [patient(0, care_minutes: 20), patient(0), patient(0), patient(100, is_isolated: true)]
  plan = one_day([ward_of([2, 1])], arrivals)
  expect transfers(plan) == [(100, 2, 0, 3)]
  expect hospital.run(plan).journeys[3].admitted == 140
}

test "a patient is moved to another of their wards, for one who has no other" {
  plan = one_day([ward_of([1]), ward_of([1])], [patient(0, wards: [0, 1]), patient(100)])
  expect transfers(plan) == [(100, 0, 1, 1)]
}

test "nobody is moved more often than the limit" {
  limit = each(0, 1, 2)
  arrivals = [patient(0, wards: [0, 1, 2]), patient(100), patient(200, wards: [1])]
  plan = Plan { ..one_day([ward_of([1]), ward_of([1]), ward_of([1])], arrivals), move_limit: limit }
  expect transfers(plan) == [(100, 0, 1, 1), (200, 0, 2, 2)][..limit]
}

test "nobody is moved if it would take two moves to free the place" {
  var plan = one_day([ward_of([3, 2])], [patient(0), patient(0), patient(100, men)])
  plan.wards[0].rooms[1].restriction = :only(women)
  expect transfers(plan) == []
}

test "nobody is moved who would go home before the trip ended" {
  var plan = blocked_bay()
  plan.arrivals[0].care_minutes = 100
  expect transfers(plan) == []
  plan.arrivals[0].care_minutes = 101
  expect transfers(plan).size == 1
}

test "nobody is moved in the minute that they reach their bed" {
  var plan = blocked_bay()
  plan.arrivals[1].minute = 5
  expect transfers(plan) == [(11, 0, 2, 1)]
}

test "a transfer waits for a porter" {
  var plan = blocked_bay()
  plan.porters = [plan.porters[0], plan.porters[0]]
  plan.porters[0].minutes = 1
  plan.porters[1].start = 300
  plan.porters[1].minutes = 60
  expect transfers(plan) == [(300, 0, 2, 1)]
}

test "a move that frees a clean bed beats one that frees a dirty one" {
  var plan = one_day([ward_of([1, 2]), ward_of([4])], [])
  plan.arrivals = [
    patient(0, wards: [0, 1]),
    patient(0, men, wards: [0, 1]),
    patient(100, is_isolated: true),
  ]

  expect transfers(plan) == [(100, 0, 3, 2)]
}

// A man could have the room on ward 0 or the one on ward 1, if its one woman moved to ward 2.
fn two_ways_in(wards: [Int], second_room: Int) -> Plan {
  arrivals = [patient(0, wards: [0, 2]), patient(0, wards: [1, 2]), patient(100, men, wards: wards)]
  one_day([ward_of([1]), ward_of([second_room]), ward_of([1])], arrivals)
}

test "a move that frees a clean bed beats one on the waiter's first ward" {
  expect transfers(two_ways_in([0, 1], second_room: 2)) == [(100, 1, 3, 2)]
}

test "of two moves that free dirty beds, the one on the waiter's earlier ward is made" {
  expect transfers(two_ways_in([0, 1], second_room: 1)) == [(100, 0, 2, 2)]
  expect transfers(two_ways_in([1, 0], second_room: 1)) == [(100, 1, 2, 2)]
}

test "when one move could help either of two patients, it's made for the longer waiter" {
  var plan = blocked_bay()
  plan.arrivals = [patient(0), patient(7, men), patient(6, group: men, is_isolated: true)]
  expect transfers(plan) == [(11, 0, 2, 2)]
}

test "someone who hasn't been moved goes before someone who has" {
  arrivals = [
    patient(0, wards: [0, 1, 2]),
    patient(50),
    patient(100, wards: [1, 2]),
    patient(200, wards: [1]),
  ]

  plan = Plan { ..one_day([ward_of([1]), ward_of([1, 1]), ward_of([1])], arrivals), move_limit: 2 }
  expect transfers(plan) == [(50, 0, 1, 1), (200, 2, 3, 3)]
}

// The last man is promised the single that the first has left, after the cleaner has gone home. He
// could have a clean bed in the bay, if the woman there moved.
fn stranded_man() -> Plan {
  arrivals = [patient(0), patient(0, men, care_minutes: 50), patient(100, men)]
  var plan = one_day([ward_of([2, 1, 1])], arrivals)
  plan.hours = 48
  plan.cleaners = [one_person(0, 10)]
  plan.wards[0].rooms[1].restriction = :only(women)
  plan
}

test "a move is made for someone whose bed no cleaner is coming to" {
  var plan = stranded_man()
  if each(false, true) {
    plan.cleaners.push(Shift { start: 0, minutes: 1440, people: 0 })
  }

  expect transfers(plan) == [(100, 0, 2, 2)] and admissions(plan)[2] == 120
  expect wait_of(plan, 2) == [(:porter, 10), (:trip, 10)]
}

test "nobody is moved to give a stranded patient another dirty bed" {
  var plan = stranded_man()
  plan.wards[0].rooms[0].beds = 1
  expect transfers(plan) == [] and admissions(plan)[2] == 1480
}

test "nobody is moved beyond the limit for a stranded patient" {
  plan = Plan { ..stranded_man(), move_limit: 0 }
  expect transfers(plan) == [] and admissions(plan)[2] == 1480
}

test "nobody is moved for someone whose bed is being cleaned after hours" {
  plan = Plan { ..stranded_man(), cleaners: [one_person(0, 80)], clean_minutes: 60 }
  expect transfers(plan) == [] and admissions(plan)[2] == 140
}

test "a move is made as the cleaner's shift ends, though they're still at work on another bed" {
  var plan = Plan { ..stranded_man(), cleaners: [one_person(0, 120)] }
  plan.wards.push(ward_of([1]))
  plan.arrivals.push(patient(0, care_minutes: 30, wards: [1], is_isolated: true))
  expect transfers(plan) == [(120, 0, 2, 2)] and admissions(plan)[2] == 140
  expect wait_of(plan, 2) == [(:cleaning, 20), (:porter, 10), (:trip, 10)]

  // That's so even in a minute when nothing else happens, not even the hourly census.
  plan.cleaners = [one_person(0, 113)]
  expect transfers(plan) == [(113, 0, 2, 2)]
}

// An isolated woman could have the bay too, but not the dirty single. A porter comes at 200.
fn stranded_man_and_rival(minute: Int) -> Plan {
  var plan = stranded_man()
  plan.wards[0].rooms.remove(1)
  plan.wards[0].rooms[1].restriction = :only(men)
  plan.wards.push(ward_of([1]))
  plan.arrivals[0].need.wards = [0, 1]
  plan.arrivals.push(patient(minute, is_isolated: true))
  plan.porters = [one_person(0, 20), one_person(200, 60)]
  plan
}

test "a stranded patient and one with no promise take their turns for a move by arrival" {
  expect transfers(stranded_man_and_rival(99)) == [(200, 0, 3, 3)]

  // If he gets the bay, she has to wait until he can be moved out of it the next day.
  expect transfers(stranded_man_and_rival(each(100, 101))) == [(200, 0, 3, 2), (1640, 2, 2, 3)]
}

test "the dirty bed that's given up goes to the next in the queue at once" {
  var plan = stranded_man()
  plan.arrivals.push(patient(100, men, is_isolated: true))
  expect wait_of(plan, 3) == [(:cleaning, 1370), (:trip, 10)]
}
