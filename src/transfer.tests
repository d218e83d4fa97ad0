import ./hospital
import ./plan { Habit, Plan, RoomPlan, Shift, Ward }
import ./samples {
  admissions, all_day, bay_and_womens_single, in_bed, men, one_day, one_person, patient, wait_of,
  ward_of, with_closure, women,
}

// Each transfer's minute, who was moved, to which bed, and for whom.
fn transfers(plan: Plan) -> List<(Int, Int, Int, Int)> {
  hospital.run(plan).transfers
    .map(move => (move.minute, move.patient, move.to_bed, move.for_patient))
}

// A woman is alone in the only bay that a man could use, and there's a free bed for women.
fn blocked_bay() -> Plan {
  one_day([bay_and_womens_single()], [patient(0), patient(100, men)])
}

test "emptying a bay gives its clean bed to the patient who was waiting" {
  report = hospital.run(blocked_bay())
  expect transfers(blocked_bay()) == [(100, 0, 2, 1)] and report.transfers[0].from_bed == 0
  expect report.journeys.map(journey => (journey.admitted, journey.moves)) == [(10, 1), (120, 0)]
  expect report.beds[1].spells.last()?.patient == 1
}

test "a move changes neither a patient's wait nor when they go home" {
  var plan = blocked_bay()
  plan.arrivals[0].care_minutes = 500
  journey = hospital.run(plan).journeys[0]
  expect journey.moves == 1 and journey.left == 510 and journey.wait.minutes.sum() == 10
}

test "a side room is freed for an isolated patient, and cleaned first" {
  arrivals = [patient(0, care_minutes: 20), patient(0), patient(0), patient(100, is_isolated: true)]
  plan = one_day([ward_of([2, 1])], arrivals)
  expect transfers(plan) == [(100, 2, 0, 3)]
  expect hospital.run(plan).journeys[3].admitted == 140
}

test "a patient is moved to another of their wards, for one who has no other" {
  plan = one_day([ward_of([1]), ward_of([1])], [patient(0, wards: [0, 1]), patient(100)])
  expect transfers(plan) == [(100, 0, 1, 1)]
}

test "a move to a ward with another habit doesn't change when someone leaves" {
  wards = [
    Ward { ..ward_of([1]), habit: Habit { rounds: [600], delays: [120] } },
    Ward { ..ward_of([1]), habit: Habit { rounds: [400], delays: [0] } },
  ]

  plan = one_day(wards, [patient(0, care_minutes: 300, wards: [0, 1]), patient(100)])
  expect transfers(plan) == [(100, 0, 1, 1)] and admissions(plan)[1] == 140
  expect hospital.run(plan).journeys[0].left == 720
}

test "a transfer may take the last clean bed, with no cleaner on shift" {
  arrivals = [
    in_bed(patient(0), 0, 0, 0),
    in_bed(patient(0, men, care_minutes: 300), 0, 2, 0),
    patient(60, men),
    patient(70),
  ]

  var plan = Plan { ..one_day([ward_of([1, 1, 1])], arrivals), cleaners: [one_person(420, 600)] }
  plan.wards[0].rooms[1].restriction = :only(women)
  plan.wards[0].rooms[2].restriction = :only(men)
  expect transfers(plan) == [(60, 0, 1, 2), (480, 2, 2, 3)] and admissions(plan) == [0, 0, 460, 520]
  expect admissions(Plan { ..plan, move_limit: 0 }) == [0, 0, 460, 80]
}

test "nobody is moved more often than the limit" {
  limit = each(0, 1, 2)
  arrivals = [patient(0, wards: [0, 1, 2]), patient(100), patient(200, wards: [1])]
  plan = Plan { ..one_day([ward_of([1]), ward_of([1]), ward_of([1])], arrivals), move_limit: limit }
  expect transfers(plan) == [(100, 0, 1, 1), (200, 0, 2, 2)][..limit]
}

test "nobody is moved if it would take two moves to free the place" {
  var plan = one_day([ward_of([3, 2])], [patient(0), patient(0), patient(100, men)])
  plan.wards[0].rooms[1].restriction = :only(women)
  expect transfers(plan) == []
}

test "nobody is moved who would go home before the trip ended" {
  var plan = blocked_bay()
  plan.arrivals[0].care_minutes = 100
  expect transfers(plan) == []
  plan.arrivals[0].care_minutes = 101
  expect transfers(plan).size == 1
}

test "nobody is moved in the minute that they reach their bed" {
  var plan = blocked_bay()
  plan.arrivals[1].minute = 5
  expect transfers(plan) == [(11, 0, 2, 1)]
}

test "a transfer waits for a porter" {
  var plan = blocked_bay()
  plan.porters = [one_person(0, 1), one_person(300, 60)]
  expect transfers(plan) == [(300, 0, 2, 1)]
}

test "a move that frees a clean bed beats one that frees a dirty one" {
  var plan = one_day([ward_of([1, 2]), ward_of([4])], [])
  plan.arrivals = [
    patient(0, wards: [0, 1]),
    patient(0, men, wards: [0, 1]),
    patient(100, is_isolated: true),
  ]

  expect transfers(plan) == [(100, 0, 3, 2)]
}

// A man could have the room on ward 0 or the one on ward 1, if its one woman moved to ward 2.
fn two_ways_in(wards: [Int], second_room: Int) -> Plan {
  arrivals = [patient(0, wards: [0, 2]), patient(0, wards: [1, 2]), patient(100, men, wards: wards)]
  one_day([ward_of([1]), ward_of([second_room]), ward_of([1])], arrivals)
}

test "a move that frees a clean bed beats one on the waiter's first ward" {
  expect transfers(two_ways_in([0, 1], second_room: 2)) == [(100, 1, 3, 2)]
}

test "of two moves that free dirty beds, the one on the waiter's earlier ward is made" {
  expect transfers(two_ways_in([0, 1], second_room: 1)) == [(100, 0, 2, 2)]
  expect transfers(two_ways_in([1, 0], second_room: 1)) == [(100, 1, 2, 2)]
}

test "when one move could help either of two patients, it's made for the longer waiter" {
  var plan = blocked_bay()
  plan.arrivals = [patient(0), patient(7, men), patient(6, group: men, is_isolated: true)]
  expect transfers(plan) == [(11, 0, 2, 2)]
}

test "someone who hasn't been moved goes before someone who has" {
  arrivals = [
    patient(0, wards: [0, 1, 2]),
    patient(50),
    patient(100, wards: [1, 2]),
    patient(200, wards: [1]),
  ]

  plan = Plan { ..one_day([ward_of([1]), ward_of([1, 1]), ward_of([1])], arrivals), move_limit: 2 }
  expect transfers(plan) == [(50, 0, 1, 1), (200, 2, 3, 3)]
}

// The last man is promised the single that the first has left, after the cleaner has gone home. He
// could have a clean bed in the bay, if the woman there moved.
fn stranded_man() -> Plan {
  arrivals = [patient(0), patient(0, men, care_minutes: 50), patient(100, men)]
  var plan = one_day([ward_of([2, 1, 1])], arrivals)
  plan.hours = 48
  plan.cleaners = [one_person(0, 10)]
  plan.wards[0].rooms[1].restriction = :only(women)
  plan
}

test "a move is made for someone whose bed no cleaner is coming to" {
  var plan = stranded_man()
  if each(false, true) {
    plan.cleaners.push(Shift { start: 0, minutes: 1440, people: 0 })
  }

  expect transfers(plan) == [(100, 0, 2, 2)] and admissions(plan)[2] == 120
  expect wait_of(plan, 2) == [(:porter, 10), (:trip, 10)]
}

test "nobody is moved to give a stranded patient another dirty bed" {
  var plan = stranded_man()
  plan.wards[0].rooms[0].beds = 1
  expect transfers(plan) == [] and admissions(plan)[2] == 1480
}

test "nobody is moved beyond the limit for a stranded patient" {
  plan = Plan { ..stranded_man(), move_limit: 0 }
  expect transfers(plan) == [] and admissions(plan)[2] == 1480
}

test "nobody is moved for someone whose bed is being cleaned after hours" {
  plan = Plan { ..stranded_man(), cleaners: [one_person(0, 80)], clean_minutes: 60 }
  expect transfers(plan) == [] and admissions(plan)[2] == 140
}

test "a move is made as the cleaner's shift ends, though they're still at work on another bed" {
  var plan = Plan { ..stranded_man(), cleaners: [one_person(0, 120)] }
  plan.wards.push(ward_of([1]))
  plan.arrivals.push(patient(0, care_minutes: 30, wards: [1], is_isolated: true))
  expect transfers(plan) == [(120, 0, 2, 2)] and admissions(plan)[2] == 140
  expect wait_of(plan, 2) == [(:cleaning, 20), (:porter, 10), (:trip, 10)]

  // That's so even in a minute when nothing else happens, not even the hourly census.
  plan.cleaners = [one_person(0, 113)]
  expect transfers(plan) == [(113, 0, 2, 2)]
}

// An isolated woman could have the bay too, but not the dirty single. A porter comes at 200.
fn stranded_man_and_rival(minute: Int) -> Plan {
  var plan = stranded_man()
  plan.wards[0].rooms.remove(1)
  plan.wards[0].rooms[1].restriction = :only(men)
  plan.wards.push(ward_of([1]))
  plan.arrivals[0].need.wards = [0, 1]
  plan.arrivals.push(patient(minute, is_isolated: true))
  plan.porters = [one_person(0, 20), one_person(200, 60)]
  plan
}

test "a stranded patient and one with no promise take their turns for a move by arrival" {
  expect transfers(stranded_man_and_rival(99)) == [(200, 0, 3, 3)]

  // If he gets the bay, she has to wait until he can be moved out of it the next day.
  expect transfers(stranded_man_and_rival(each(100, 101))) == [(200, 0, 3, 2), (1640, 2, 2, 3)]
}

test "the dirty bed that's given up goes to the next in the queue at once" {
  var plan = stranded_man()
  plan.arrivals.push(patient(100, men, is_isolated: true))
  expect wait_of(plan, 3) == [(:cleaning, 1370), (:trip, 10)]
}

// A woman starts in a bay that closes. A man who comes at 60 could have it, if she moved to the
// single that's kept for women.
fn closing_bay(beds: Int, from: Int, until: Int = 1440) -> Plan {
  arrivals = [in_bed(patient(0), 0, 0, 0), patient(60, men)]
  with_closure(one_day([bay_and_womens_single(beds)], arrivals), from, until)
}

test "nobody is moved to free a clean bed in a room that closes by the end of the trip" {
  plan = closing_bay(2, from: each(65, 70))
  expect transfers(plan) == [] and wait_of(plan, 1) == [(:room_restriction, 1380)]
}

test "a move is made if the closure comes after the trip, or covers no minute" {
  plan = each(closing_bay(2, from: 71), closing_bay(2, from: 65, until: 65))
  expect transfers(plan) == [(60, 0, 2, 1)] and admissions(plan)[1] == 80
}

test "a move is made just before a closure if a second porter is spare, on any shift" {
  var plan = closing_bay(2, from: each(61, 65))
  plan.porters = each(all_day(2), all_day(1) + [one_person(60, 1)])
  expect transfers(plan) == [(60, 0, 2, 1)] and admissions(plan)[1] == 70
}

test "a porter who is busy or off duty isn't a second porter" {
  var plan = closing_bay(2, from: 65)
  plan.porters.push(one_person(0, 60))
  expect transfers(plan) == []

  plan.porters = all_day(2)
  plan.wards.push(ward_of([1]))
  plan.arrivals.push(patient(55, wards: [1]))
  expect transfers(plan) == []
}

test "a barred move is made as soon as the closure ends" {
  plan = closing_bay(2, from: 65, until: 100)
  expect transfers(plan) == [(100, 0, 2, 1)] and admissions(plan)[1] == 120
  expect wait_of(plan, 1) == [(:room_restriction, 40), (:porter, 10), (:trip, 10)]
}

test "a barred move is made as soon as a second porter is spare" {
  var plan = closing_bay(2, from: 65)
  plan.porters.push(one_person(63, 60))
  expect transfers(plan) == [(63, 0, 2, 1)] and admissions(plan)[1] == 73
}

test "nobody is moved to free a dirty bed in a room that closes by the end of its cleaning" {
  porters = all_day(each(1, 2))
  barred = Plan { ..closing_bay(1, from: 90), porters }
  expect transfers(barred) == [] and wait_of(barred, 1) == [(:room_restriction, 1380)]

  allowed = Plan { ..closing_bay(1, from: 91), porters }
  expect transfers(allowed) == [(60, 0, 1, 1)] and admissions(allowed)[1] == 100
  expect wait_of(allowed, 1) == [(:cleaning, 30), (:trip, 10)]
}

test "a move that frees a dirty bed looks to the end of the trip, if cleaning is quicker" {
  porters = all_day(each(1, 2))
  expect transfers(Plan { ..closing_bay(1, from: 70), clean_minutes: 5, porters }) == []
  expect transfers(Plan { ..closing_bay(1, from: 71), clean_minutes: 5, porters }).size == 1
}

test "a move looks ahead by an ordinary cleaning, even if its patient leaves a deep one" {
  var plan = closing_bay(1, from: 91)
  plan.arrivals[0].need.is_isolated = true
  expect transfers(plan) == [(60, 0, 1, 1)] and admissions(plan)[1] is none
}

// The man could also have a third room, if the second woman moved out of it.
fn closing_bay_and_single() -> Plan {
  var plan = closing_bay(2, from: 65)
  plan.wards[0].rooms.push(RoomPlan { beds: 1 })
  plan.arrivals.push(in_bed(patient(0), 0, 2, 0))
  plan
}

test "if the best move is barred, the best of the others is made" {
  plan = closing_bay_and_single()
  expect transfers(plan) == [(60, 2, 2, 1)] and admissions(plan)[1] == 100
  expect hospital.run(plan).beds[3].spells.last()?.patient == 1
  expect wait_of(plan, 1) == [(:cleaning, 30), (:trip, 10)]
}

test "someone who is moved in place of a barred move takes its room if their ward has no other" {
  var plan = closing_bay_and_single()
  plan.wards.push(Ward { rooms: [plan.wards[0].rooms.remove(1)] })
  plan.arrivals[0].need.wards = [0, 1]
  plan.arrivals[2] = in_bed(patient(0, wards: [0, 1]), 0, 1, 0)
  expect transfers(plan) == [(60, 2, 1, 1)]
}

test "if no move is barred, the moved patient may go to a bay that's about to close" {
  var plan = closing_bay_and_single()
  plan.wards[0].rooms[0].restriction = :only(women)
  expect transfers(plan) == [(60, 2, 1, 1)]
}

test "a closure after the run's end still bars a move" {
  var barred = closing_bay(2, from: 1445, until: 1500)
  barred.arrivals[1].minute = 1435
  expect transfers(barred) == [] and wait_of(barred, 1) == [(:room_restriction, 5)]

  var allowed = closing_bay(2, from: 1446, until: 1500)
  allowed.arrivals[1].minute = 1435
  expect transfers(allowed) == [(1435, 0, 2, 1)] and wait_of(allowed, 1) == [(:porter, 5)]
}

// A man who comes at 100 is promised the single that another has left, before the cleaner's shift.
fn stranded_beside_closing_bay(from: Int) -> Plan {
  var plan = Plan { ..closing_bay(2, from), cleaners: [one_person(420, 600)] }
  plan.wards[0].rooms.push(RoomPlan { beds: 1 })
  plan.arrivals[1].minute = 100
  plan.arrivals.push(in_bed(patient(0, men, care_minutes: 50), 0, 2, 0))
  plan
}

test "a closure bars a move for someone who is stranded too" {
  barred = stranded_beside_closing_bay(from: 110)
  expect transfers(barred) == [] and admissions(barred)[1] == 460
  expect wait_of(barred, 1) == [(:cleaning, 350), (:trip, 10)]

  allowed = stranded_beside_closing_bay(from: 111)
  expect transfers(allowed) == [(100, 0, 2, 1)] and admissions(allowed)[1] == 120
}
