import ./board { Census }
import ./hospital
import ./plan { Period }
import ./samples { men, one_day, one_person, patient, uses, ward_of, with_spare_bay, women }

test "a bed waits for a porter and for a cleaner" {
  var plan = one_day([ward_of([1])], [patient(5, care_minutes: 50)])
  plan.porters = [one_person(20, 60)]
  plan.cleaners = [one_person(200, 60)]
  expect uses(plan, 0) == [
    (0, :no_demand),
    (5, :awaiting_porter),
    (20, :patient_on_the_way),
    (30, :occupied),
    (80, :awaiting_cleaner),
    (200, :being_cleaned),
    (230, :no_demand),
  ]
}

test "a bed is on the wrong ward until the waiting patient has a clean one" {
  plan = one_day([ward_of([1]), ward_of([1])], [patient(0, care_minutes: 90), patient(5)])
  expect uses(plan, 1) == [(0, :no_demand), (5, :wrong_ward), (130, :no_demand)]
}

test "a bay is kept for the group that's in it" {
  plan = one_day([ward_of([2])], [patient(0), patient(5, men)])
  expect uses(plan, 1) == [(0, :no_demand), (5, :other_group)]
}

test "an empty room is kept for its own group" {
  var plan = one_day([ward_of([2])], [patient(5, men, is_isolated: each(false, true))])
  plan.wards[0].rooms[0].restriction = :only(women)
  expect uses(plan, 0) == [(0, :no_demand), (5, :other_group)]
}

test "an isolated patient blocks the rest of a bay" {
  plan = one_day([ward_of([2])], [patient(0, is_isolated: true), patient(5)])
  expect uses(plan, 1) == [(0, :no_demand), (5, :blocked_by_isolation)]
}

test "a shared bay is no use to an isolated patient" {
  plan = one_day([ward_of([2])], [patient(0), patient(5, is_isolated: true), patient(9, men)])
  expect uses(plan, 1) == [(0, :no_demand), (5, :not_private), (9, :other_group)]
}

test "isolation is the reason given, even if the room is also kept for another group" {
  var plan = one_day([ward_of([2])], [patient(0, is_isolated: true), patient(100, men)])
  plan.wards[0].rooms[0].restriction = :only(women)
  expect hospital.run(plan).beds[1].spells.last()?.use == :blocked_by_isolation
}

test "an escalation room starts stood down, and its beds count as closed" {
  var plan = with_spare_bay([patient(0)])
  plan.wards[0].rooms[1].closures = [Period { from: 200, until: 500 }]
  expect uses(plan, each(1, 2)) == [(0, :stood_down), (200, :closed), (500, :stood_down)]
  expect hospital.run(plan).hours[0].census == Census { reserved: 1, closed: 2 }
}
