import ./hospital
import ./plan { Plan }
import ./samples { men, one_day, patient, ward_of, women }

// When each of a bed's spells began, and its use.
fn uses(plan: Plan, bed: Size) -> List<(Int, Use)> {
  hospital.run(plan).beds[bed].spells.map(spell => (spell.from, spell.use))
}

test "a bed waits for a porter and for a cleaner" {
  var plan = one_day([ward_of([1])], [patient(5, care_minutes: 50)])
  plan.porters[0].start = 20
  plan.porters[0].minutes = 60
  plan.cleaners[0].start = 200
  plan.cleaners[0].minutes = 60
  expect uses(plan, 0) == [
    (0, :no_demand),
    (5, :awaiting_porter),
    (20, :patient_on_the_way),
    (30, :occupied),
    (80, :awaiting_cleaner),
    (200, :being_cleaned),
    (230, :no_demand),
  ]
}

test "a bed is on the wrong ward until the waiting patient has a clean one" {
  plan = one_day([ward_of([1]), ward_of([1])], [patient(0, care_minutes: 90), patient(5)])
  expect uses(plan, 1) == [(0, :no_demand), (5, :wrong_ward), (130, :no_demand)]
}

test "a bay is kept for the group that's in it" {
  plan = one_day([ward_of([2])], [patient(0), patient(5, men)])
  expect uses(plan, 1) == [(0, :no_demand), (5, :other_group)]
}

test "an empty room is kept for its own group" {
  var plan = one_day([ward_of([2])], [patient(5, men, is_isolated: each(false, true))])
  plan.wards[0].rooms[0].restriction = :only(women)
  expect uses(plan, 0) == [(0, :no_demand), (5, :other_group)]
}

test "an isolated patient blocks the rest of a bay" {
  plan = one_day([ward_of([2])], [patient(0, is_isolated: true), patient(5)])
  expect uses(plan, 1) == [(0, :no_demand), (5, :blocked_by_isolation)]
}

test "a shared bay is no use to an isolated patient" {
  plan = one_day([ward_of([2])], [patient(0), patient(5, is_isolated: true), patient(9, men)])
  expect uses(plan, 1) == [(0, :no_demand), (5, :not_private), (9, :other_group)]
}

test "isolation is the reason given, even if the room is also kept for another group" {
  var plan = one_day([ward_of([2])], [patient(0, is_isolated: true), patient(100, men)])
  plan.wards[0].rooms[0].restriction = :only(women)
  expect hospital.run(plan).beds[1].spells.last()?.use == :blocked_by_isolation
}
