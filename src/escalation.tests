import ./board { Census }
import ./hospital
import ./plan { Period, Plan, RoomPlan, Ward }
import ./samples {
  admissions, escalation_room, men, one_day, one_person, patient, uses, wait_of, ward_of,
  with_spare_bay, women,
}

// Each opening's minute, ward, room and patient.
fn openings(plan: Plan) -> List<(Int, Int, Int, Int)> {
  hospital.run(plan).openings
    .map(opening => (opening.minute, opening.ward, opening.room, opening.patient))
}

fn staffed_minutes(plan: Plan) -> List<Int> {
  hospital.run(plan).staffing.map(room => room.minutes)
}

test "a bay opens once someone has waited its trigger, and is then for anyone" {
  plan = with_spare_bay([patient(0), patient(60), patient(400)])
  expect openings(plan) == [(300, 0, 1, 1)] and admissions(plan) == [10, 310, 410]
  expect wait_of(plan, 1) == [(:no_bed, 240), (:trip, 10)]
  expect uses(plan, 2)[..3] == [(0, :stood_down), (300, :no_demand), (400, :patient_on_the_way)]
  expect hospital.run(plan).hours[0].census == Census { reserved: 1, closed: 2 }
  expect staffed_minutes(plan) == [2580]
}

test "a room opens in the very minute, even if nothing else happens in it" {
  expect openings(with_spare_bay([patient(0), patient(67)])) == [(307, 0, 1, 1)]
}

test "a transfer is tried before a room is opened" {
  rooms = [
    RoomPlan { beds: 2 },
    RoomPlan { beds: 1, restriction: :only(women) },
    escalation_room(1, trigger: 0),
  ]
  var plan = Plan { ..one_day([Ward { rooms }], [patient(0), patient(100, men)]), hours: 48 }
  expect hospital.run(plan).transfers.map(move => (move.patient, move.to_bed)) == [(0, 2)]
  expect openings(plan) == [] and admissions(plan) == [10, 120]

  plan.move_limit = 0
  expect openings(plan) == [(100, 0, 2, 1)] and admissions(plan) == [10, 110]
}

fn stranded_at_100() -> Plan {
  plan = with_spare_bay([patient(0, care_minutes: 50), patient(100)])
  Plan { ..plan, cleaners: [one_person(0, 10)] }
}

test "a room opens for someone who is stranded, and they give up their dirty bed" {
  plan = stranded_at_100()
  expect openings(plan) == [(340, 0, 1, 1)] and admissions(plan) == [10, 350]
  expect wait_of(plan, 1) == [(:cleaning, 240), (:trip, 10)]
  expect hospital.run(plan).beds[0].spells.first_where(spell => spell.from == 340)?.use
    == :awaiting_cleaner
}

test "no room opens for someone whose bed is being cleaned" {
  plan = Plan { ..stranded_at_100(), cleaners: [one_person(60, 1)], clean_minutes: 900 }
  expect openings(plan) == [] and admissions(plan) == [10, 970]
}

test "a room doesn't open during a closure" {
  var plan = with_spare_bay([patient(0), patient(60)])
  plan.wards[0].rooms[1].closures = [Period { from: 200, until: 500 }]
  expect openings(plan) == [(500, 0, 1, 1)] and wait_of(plan, 1) == [(:no_bed, 440), (:trip, 10)]
  expect uses(plan, 2) == [(0, :stood_down), (200, :closed), (500, :no_demand), (1220, :stood_down)]
}

test "a closure of an open room is a cause of waits, and doesn't put off its standing down" {
  var plan = with_spare_bay([patient(0), patient(60), patient(400, care_minutes: 10)])
  plan.wards[0].rooms[1].closures = [Period { from: 350, until: 500 }]
  expect wait_of(plan, 2) == [(:trip, 10), (:room_closed, 100)] and admissions(plan)[2] == 510
  expect uses(plan, 2).last() == (1020, :stood_down)
}

test "a room opens again, but only for someone who may share it" {
  var plan = with_spare_bay([patient(0), patient(60), patient(1100)])
  expect openings(plan) == [(300, 0, 1, 1), (1340, 0, 1, 2)] and admissions(plan)[2] == 1350

  plan.arrivals[2].need.group = men
  expect openings(plan) == [(300, 0, 1, 1)] and wait_of(plan, 2) == [(:no_bed, 1780)]
}

test "the room is on the patient's earliest ward, of those whose trigger has passed" {
  ward = Ward { rooms: [escalation_room(2)] }
  var plan = Plan { ..one_day([ward, ward], [patient(0, wards: [1, 0])]), hours: 48 }
  expect openings(plan) == [(240, 1, 0, 0)] and staffed_minutes(plan) == [0, 2640]

  plan.wards[0].rooms[0] = escalation_room(2, trigger: 100)
  expect openings(plan) == [(100, 0, 0, 0)]
}

test "standing down takes back a promise, and the room may open again in that minute" {
  ward = Ward { rooms: [escalation_room(1, trigger: 5, length: 100)] }
  plan = Plan { ..one_day([ward], [patient(0)]), porters: [one_person(250, 1)] }
  expect openings(plan) == [(5, 0, 0, 0), (105, 0, 0, 0), (205, 0, 0, 0)]
  expect wait_of(plan, 0) == [(:no_bed, 5), (:porter, 245), (:trip, 10)]
}

test "standing down turns nobody out, even if they're still on their way" {
  plan = one_day([Ward { rooms: [escalation_room(1, trigger: 0, length: 1)] }], [patient(0)])
  expect openings(plan) == [(0, 0, 0, 0)] and admissions(plan) == [10]
}

test "an ordinary room on a later ward comes before an escalation room" {
  arrivals = [patient(0), patient(300, wards: [0, 1])]
  plan = one_day([Ward { rooms: [escalation_room(2)] }, ward_of([1])], arrivals)
  expect hospital.run(plan).beds.map(bed => bed.spells.last()?.patient) == [0, none, 1]
}

test "a transfer may take someone to an open escalation room" {
  arrivals = [patient(0), patient(0, wards: [1, 0]), patient(300, wards: [1])]
  plan = one_day([Ward { rooms: [escalation_room(2)] }, ward_of([1])], arrivals)
  expect hospital.run(plan).transfers.map(move => (move.minute, move.to_bed)) == [(300, 1)]
}

test "standing down doesn't bar a transfer" {
  rooms = [
    escalation_room(2, trigger: 0, length: 65),
    RoomPlan { beds: 1, restriction: :only(women), closures: [Period { from: 0, until: 60 }] },
  ]
  plan = one_day([Ward { rooms }], [patient(0), patient(60, men)])
  expect hospital.run(plan).transfers.map(move => (move.minute, move.patient, move.to_bed))
    == [(60, 0, 2)]
  expect openings(plan) == [(0, 0, 0, 0), (65, 0, 0, 1)] and admissions(plan)[1] == 80
}

// Each move out's minute, patient and beds.
fn moves_out(plan: Plan) -> List<(Int, Int, Int, Int)> {
  hospital.run(plan).moves_out.map(move => (move.minute, move.patient, move.from_bed, move.to_bed))
}

// The second patient is in the bay from 310, and the first leaves the single after their care.
fn single_free_after(care_minutes: Int) -> Plan {
  with_spare_bay([patient(0, care_minutes: care_minutes), patient(60)])
}

test "a patient is moved out once the room has stood down, and an ordinary bed is clean" {
  report = hospital.run(single_free_after(590))
  expect report.journeys[1].moves == 1 and report.transfers.is_empty()
  expect moves_out(single_free_after(590)) == [(1020, 1, 1, 0)]
  expect uses(single_free_after(590), 1)[3..] == [(1020, :being_cleaned), (1050, :stood_down)]
  expect moves_out(single_free_after(1190)) == [(1230, 1, 1, 0)]
  expect moves_out(stranded_at_100()) == [(1470, 1, 1, 0)]
}

test "a move out needs a move left, and a spare porter" {
  expect moves_out(Plan { ..single_free_after(590), move_limit: 0 }) == []
  expect moves_out(Plan { ..single_free_after(590), porters: [one_person(0, 400)] })
    == [(1440, 1, 1, 0)]
}

test "a patient is moved out during a closure too" {
  var plan = single_free_after(590)
  plan.wards[0].rooms[1].closures = [Period { from: 900, until: 2000 }]
  expect moves_out(plan) == [(1020, 1, 1, 0)]
}

test "a move out doesn't look ahead for a closure" {
  closures = [Period { from: 0, until: 30 }, Period { from: 61, until: 1440 }]
  rooms = [escalation_room(1, trigger: 0, length: 60), RoomPlan { beds: 1, closures }]
  plan = one_day([Ward { rooms }], [patient(0)])
  expect uses(plan, 0)[..2] == [(0, :patient_on_the_way), (10, :occupied)]
  expect moves_out(plan) == [(60, 0, 0, 1)]
}

test "nobody is moved out who would go home by the end of the trip" {
  var plan = single_free_after(590)
  plan.arrivals[1].care_minutes = 720
  expect moves_out(plan) == []

  plan.arrivals[1].care_minutes = 721
  expect moves_out(plan) == [(1020, 1, 1, 0)] and hospital.run(plan).journeys[1].left == 1031
}

test "nobody is moved out in the minute that they reach their bed" {
  var plan = with_spare_bay([patient(0)])
  plan.wards[0].rooms[0].closures = [Period { from: 0, until: 5 }]
  plan.wards[0].rooms[1] = escalation_room(2, trigger: 0, length: 1)
  expect moves_out(plan) == [(11, 0, 1, 0)]
}

test "a newcomer gets a clean ordinary bed, though the bay is open and in use" {
  var plan = single_free_after(590)
  plan.arrivals.push(patient(700))
  report = hospital.run(plan)
  expect report.beds[0].spells.last()?.patient == 2
  expect report.journeys.all(journey => journey.moves == 0)
}

test "a clean bed in the bay comes before a dirty one, and the earlier arrival is moved out" {
  var plan = single_free_after(590)
  plan.arrivals.push(patient(610))
  expect admissions(plan)[2] == 620 and moves_out(plan) == [(1020, 1, 1, 0)]
  expect hospital.run(plan).beds[2].spells.last()?.patient == 2
}

test "nobody is moved out to another escalation room" {
  var plan = with_spare_bay([patient(0), patient(60), patient(900)])
  plan.wards[0].rooms.push(escalation_room(1, trigger: 0))
  expect openings(plan) == [(60, 0, 2, 1), (1140, 0, 1, 2)] and moves_out(plan) == []
}

test "a move out may let the room open in the same minute, for someone who couldn't share it" {
  var plan = single_free_after(1190)
  plan.wards[0].rooms[0].restriction = :only(women)
  plan.arrivals.push(patient(400, men))
  expect moves_out(plan) == [(1230, 1, 1, 0)] and openings(plan).last() == (1230, 0, 1, 2)
}

test "a room is staffed until it has stood down, and its last patient has left" {
  expect staffed_minutes(single_free_after(590)) == [720]
  expect staffed_minutes(single_free_after(1190)) == [930]
  expect staffed_minutes(Plan { ..single_free_after(590), move_limit: 0 }) == [2580]
  expect staffed_minutes(stranded_at_100()) == [1130]
}

test "an open room is staffed while it's empty, even in a closure" {
  var plan = with_spare_bay([patient(0), patient(60, care_minutes: 1), patient(2000)])
  plan.wards[0].rooms[1].closures = [Period { from: 400, until: 1500 }]
  [bay] = hospital.run(plan).staffing else panic("there's one escalation room")
  expect (bay.ward, bay.room, bay.minutes) == (0, 1, 720 + 640)
  expect bay.periods == [Period { from: 300, until: 1020 }, Period { from: 2240, until: 2880 }]
}

test "a room that has stood down is staffed for someone who is on their way" {
  ward = Ward { rooms: [escalation_room(1, trigger: 0, length: 1)] }
  expect staffed_minutes(one_day([ward], [patient(0, care_minutes: 5)])) == [15]
}
