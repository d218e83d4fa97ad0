import ./hospital
import ./plan { Arrival, Period, Plan }
import ./samples { admissions, all_day, men, one_day, one_person, patient, ward_of }

// Bed 0 is left at 85, and isn't cleaned until tomorrow. Bed 1 is clean at 90.
fn one_bed_cleaned_today(third: Arrival, fourth: Arrival) -> Plan {
  arrivals = [patient(0, care_minutes: 75), patient(0, care_minutes: 40), third, fourth]
  Plan { ..one_day([ward_of([1, 1])], arrivals), hours: 48, cleaners: [one_person(0, 70)] }
}

test "the earlier arrival gets the bed that's cleaned today, and that isn't a move" {
  is_isolated = each(false, true)
  var plan = one_bed_cleaned_today(
    patient(86, is_isolated: is_isolated),
    patient(87, is_isolated: is_isolated),
  )
  plan.move_limit = each(0, 1)
  expect admissions(plan) == [10, 20, 100, 1480]

  report = hospital.run(plan)
  expect report.transfers.is_empty() and report.journeys.all(journey => journey.moves == 0)
}

test "a tie in arrival goes to the first in the plan" {
  expect admissions(one_bed_cleaned_today(patient(86), patient(86))) == [10, 20, 100, 1480]
}

test "patients don't exchange if their group or need of isolation differs" {
  fourth = each(patient(87, men), patient(87, is_isolated: true))
  expect admissions(one_bed_cleaned_today(patient(86), fourth)) == [10, 20, 1480, 100]
}

test "patients don't exchange beds on different wards, even if both list both" {
  var plan = one_bed_cleaned_today(patient(86, wards: [0, 1]), patient(87, wards: [0, 1]))
  plan.wards = [ward_of([1]), ward_of([1])]
  plan.arrivals[1].need.wards = [1]
  expect admissions(plan) == [10, 20, 1480, 100]
}

test "of two beds in a bay that are being cleaned, the earlier arrival gets the first that's ready" {
  arrivals = [patient(0, care_minutes: 50), patient(0, care_minutes: 65), patient(86), patient(87)]
  plan = Plan { ..one_day([ward_of([2])], arrivals), cleaners: all_day(2) }
  expect admissions(plan) == [10, 20, 100, 125]
}

test "the earliest arrival exchanges first, and with the latest" {
  leavers = [75, 75, 40, 40].map(care => patient(0, care_minutes: care))
  var plan = one_day([ward_of([1, 1, 1, 1])], leavers + [86, 87, 88, 89].map(at => patient(at)))
  plan.porters = all_day(4)
  plan.cleaners = [one_person(0, 70), one_person(0, 70)]
  plan.clean_minutes = 50

  // Patients 4 to 7 are promised beds 0 to 3, of which the last two are clean at 100.
  expect hospital.run(plan).beds.map(bed => bed.spells.last()?.patient) == [7, 6, 5, 4]
}

test "whoever gives up a clean bed takes one on another of their wards in the same minute" {
  var plan = one_bed_cleaned_today(patient(86), patient(87, wards: [0, 1]))
  plan.wards.push(ward_of([1]))
  plan.wards[1].rooms[0].closures = [Period { from: 0, until: 90 }]
  plan.porters.push(one_person(90, 1))
  expect admissions(plan) == [10, 20, 100, 100]
}

test "a porter isn't called back when a move then frees a dirty bed for an earlier arrival" {
  arrivals = [patient(0, wards: [0, 1]), patient(20), patient(21)]
  var plan = one_day([ward_of([1, 1, 1]), ward_of([1])], arrivals)
  plan.porters = [one_person(0, 1), one_person(100, 60), one_person(100, 60)]

  // This takes away patient 1's promise, so she has none when patient 2 sets off.
  plan.wards[0].rooms[1].closures = [Period { from: 50, until: 1440 }]
  expect admissions(plan) == [10, 140, 110]
}
