import ./board { Census }
import ./hospital
import ./plan { Habit, Period, RoomPlan, Ward }
import ./report { Journey, Transfer }
import ./samples {
  admissions, all_day, bay_and_womens_single, escalation_room, in_bed, men, one_day, patient, uses,
  wait_of, ward_of, women,
}

test "a patient who starts in a bed has no wait, and needs no porter" {
  plan = Plan { ..one_day([ward_of([2])], [in_bed(patient(0), 0, 0, 1)]), porters: [] }
  report = hospital.run(plan)
  expect report.journeys == [Journey { admitted: 0 }]
  expect uses(plan, 0) == [(0, :no_demand)] and uses(plan, 1) == [(0, :occupied)]
  expect report.hours[0].census == Census { occupied: 1, free: 1 }
  expect report.hours.all(hour => hour.waiting == 0)
}

test "the porter is spare for someone who arrives at minute 0" {
  plan = one_day([ward_of([2])], [in_bed(patient(0), 0, 0, 1), patient(0)])
  expect admissions(plan) == [0, 10]
  expect uses(plan, 0) == [(0, :patient_on_the_way), (10, :occupied)]
  expect hospital.run(plan).hours[0].waiting == 1
}

test "a starting bed is taken before anyone is served, and is cleaned afterward" {
  (is_isolated, cleaning, admitted) = each((false, 30, 140), (true, 90, 200))
  starter = in_bed(patient(0, care_minutes: 100, is_isolated: is_isolated), 0, 0, 0)
  plan = one_day([ward_of([1])], [patient(0), starter])
  expect hospital.run(plan).journeys[1].left == 100
  expect admissions(plan) == [admitted, 0]
  expect wait_of(plan, 0) == [(:no_bed, 100), (:cleaning, cleaning), (:trip, 10)]
}

test "a patient leaves by the habit of the ward that they start on" {
  second = Ward { ..ward_of([2]), habit: Habit { rounds: [600], delays: [120] } }
  starter = in_bed(patient(0, care_minutes: 60, wards: [0, 1]), 1, 0, 0)
  plan = one_day([ward_of([2]), second], [starter])
  expect hospital.run(plan).journeys == [Journey { admitted: 0, left: 720 }]
  expect uses(plan, 2) == [(0, :occupied), (720, :being_cleaned), (750, :no_demand)]
}

test "a patient who starts in a bed draws the delay that they would have drawn anyway" {
  ward = Ward { ..ward_of([40]), habit: Habit { delays: [0, 60, 240] } }
  arriving = List.filled(40, patient(0, care_minutes: 100))
  starting = List.filled_by(40, id => in_bed(arriving[id], 0, 0, 39 - id))
  left = hospital.run(one_day([ward], starting)).journeys.filter_map(journey => journey.left)
  usual = hospital.run(Plan { ..one_day([ward], arriving), porters: all_day(40) })
  expect Set.of(left) == Set.of([100, 160, 340])
  expect usual.journeys.filter_map(journey => journey.left) == left.map(minute => minute + 10)
}

test "a patient who starts in a bed can be moved from minute 1, and has all their moves" {
  plan = one_day([bay_and_womens_single()], [in_bed(patient(0), 0, 0, 0), patient(0, men)])
  report = hospital.run(plan)
  expect report.transfers
    == [Transfer { minute: 1, patient: 0, from_bed: 0, to_bed: 2, for_patient: 1 }]
  expect report.journeys[0] == Journey { admitted: 0, moves: 1 }
  expect report.journeys[1].admitted == 21 and uses(plan, 1).last() == (21, :occupied)
  expect wait_of(plan, 1) == [(:room_restriction, 1), (:porter, 10), (:trip, 10)]
}

test "starting in a bed gives nobody an extra move" {
  arrivals = [in_bed(patient(0), 0, 0, 0), patient(0, men)]
  plan = Plan { ..one_day([bay_and_womens_single()], arrivals), move_limit: 0 }
  expect uses(plan, 0) == [(0, :occupied)]
  expect wait_of(plan, 1) == [(:room_restriction, 1440)]
}

test "a closure at minute 0 doesn't keep a patient out of their starting bed" {
  var plan = one_day([ward_of([2])], [in_bed(patient(0), 0, 0, 0), patient(0)])
  plan.wards[0].rooms[0].closures = [Period { from: 0, until: 300 }]
  expect uses(plan, 0) == [(0, :occupied)]
  expect uses(plan, 1) == [(0, :closed), (300, :patient_on_the_way), (310, :occupied)]
  expect wait_of(plan, 1) == [(:trip, 10), (:room_closed, 300)]
  expect admissions(plan) == [0, 310]
}

// What's wrong with the last of these arrivals, on a ward with a bay of two, a mixed bay of three,
// a single for men and an escalation single. The refusal has to name that arrival and their bed.
fn refusal(arrivals: [Arrival]) -> Text {
  rooms = [
    RoomPlan { beds: 2 },
    RoomPlan { beds: 3, restriction: :mixed },
    RoomPlan { beds: 1, restriction: :only(men) },
    escalation_room(1),
  ]

  validate(one_day([Ward { rooms: copy rooms }], arrivals)) catch e {
    start = arrivals[e.arrival].starting_bed else panic("they named a bed")
    bed = "bed {start.bed} of wards[{start.ward}].rooms[{start.room}]"
    expect e.arrival == arrivals.size - 1
    return e.reason.strip_prefix("arrivals[{e.arrival}] can't start in {bed}: ")
      else panic("{e.reason}")
  }

  "nothing"
}

test "a start in a bed that doesn't exist is refused" {
  far = each(-1, 4, Int.min_value(), Int.max_value())
  expect refusal([patient(0), in_bed(patient(0), 0, 0, each(2, far))]) == "there's no such bed"
  expect refusal([in_bed(patient(0), 0, far, 0)]) == "there's no such room"
  expect refusal([in_bed(patient(0), each(1, far), 0, 0)]) == "there's no such ward"
}

test "a start on a ward with no rooms is refused" {
  expect validate(one_day([ward_of([])], [in_bed(patient(0), 0, 0, 0)])) fails BadStart {
    arrival: 0,
    reason: "arrivals[0] can't start in bed 0 of wards[0].rooms[0]: there's no such room",
  }
}

test "a start after minute 0 is refused, even if that's after the run" {
  minute = each(1, 5, 9_999)
  expect refusal([in_bed(patient(minute), 0, 0, 0)]) == "their minute is {minute}, and has to be 0"
}

test "a start in an escalation room is refused" {
  expect refusal([in_bed(patient(0), 0, 3, 0)]) == "it's in an escalation room"
}

test "of two who name the same bed, the second is refused" {
  first = in_bed(patient(0), 0, 0, 0)
  expect refusal([first, first]) == "arrivals[0] starts in the same bed"
  expect refusal([in_bed(patient(0), 0, 0, 1), first, in_bed(patient(0, men), 0, 0, 0)])
    == "arrivals[1] starts in the same bed"
}

test "a start on a ward that can't care for the patient is refused" {
  plan = one_day([ward_of([1]), ward_of([1])], [in_bed(patient(0), 1, 0, 0)])
  expect validate(plan) fails BadStart {
    arrival: 0,
    reason: "arrivals[0] can't start in bed 0 of wards[1].rooms[0]: that isn't one of their wards",
  }
}

test "a start that would break a room's restriction is refused" {
  woman = patient(0, women)
  man = patient(0, men)
  expect refusal([in_bed(woman, 0, 2, 0)]) == "the room is kept for group 1, and they're in group 0"
  expect refusal([in_bed(woman, 0, 0, 1), in_bed(man, 0, 0, 0)])
    == "arrivals[0] starts in the same room, which takes one group at a time"
  expect refusal([in_bed(woman, 0, 1, 1), in_bed(man, 0, 1, 0), in_bed(man, 0, 2, 0)]) == "nothing"
}

test "nobody starts in a room with an isolated patient, even a mixed one" {
  room = each(0, 1)
  (first, second) = each((true, false), (false, true), (true, true))
  expect refusal([
    in_bed(patient(0, is_isolated: first), 0, room, 0),
    in_bed(patient(0, is_isolated: second), 0, room, 1),
  ]) == "arrivals[0] starts in the same room, and one of them needs isolation"
}

test "rooms with the same number on different wards have nothing to do with each other" {
  isolated = patient(0, wards: [0, 1], is_isolated: true)
  arrivals = [in_bed(isolated, 0, 0, 0), in_bed(isolated, 1, 0, 0)]
  validate(one_day([ward_of([2]), ward_of([2])], arrivals))
}
