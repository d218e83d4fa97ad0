import ./src/plan { Period, Ward }
import ./src/samples { escalation_room, in_bed, one_day, patient, ward_of }

test "a bad plan is refused before it's run" {
  expect simulate(one_day([ward_of([0])], [])) fails OutOfRange {
    field: "wards[0].rooms[0].beds",
    ..,
  }
}

test "a bad start is refused before it's run, but after a number that's out of range" {
  var plan = one_day([ward_of([2])], [in_bed(patient(0), 0, 0, 2), patient(5)])
  expect simulate(plan) fails BadStart { arrival: 0, .. }

  plan.arrivals[1].care_minutes = 0
  expect simulate(plan) fails OutOfRange { field: "arrivals[1].care_minutes", .. }
}

test "a hospital with no beds or staff admits nobody" {
  report = simulate(Plan { ..one_day([ward_of([])], [patient(0)]), cleaners: [], porters: [] })
  expect report.journeys[0].admitted is none
  expect report.hours.size == 24 and report.hours.all(hour => hour.waiting == 1)
}

test "the largest times and counts that are allowed don't overflow" {
  most = 2_147_483_647
  var plan = one_day([ward_of([1, 1])], [patient(0, care_minutes: each(1, most)), patient(most)])
  plan.wards[0].habit.delays = [each(0, most)]
  plan.wards[0].rooms[1].closures = [Period { from: 0, until: most }]
  plan.cleaners[0].people = most
  plan.clean_minutes = most
  plan.trip_minutes = each(1, most)
  plan.move_limit = most
  plan.seed = each(Int.min_value(), Int.max_value())
  report = simulate(plan)
  expect report.journeys[0].wait.minutes.sum() == min(plan.trip_minutes, 1440)
  expect report.hours.all(hour => hour.bed_minutes.sum() == 120)
}

test "the largest trigger and length that are allowed don't overflow" {
  most = 2_147_483_647
  trigger = each(0, most)
  ward = Ward { rooms: [escalation_room(1, trigger, length: most)] }
  expect simulate(one_day([ward], [patient(5)])).openings.size == if trigger == 0 { 1 } else { 0 }
}
