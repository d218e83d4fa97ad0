// What happens today in the cases that NOTES.md asks the owner about. If the owner wants another
// answer, change the test with the rule.

import /beds
import /src/plan { Period, Plan }
import /src/samples { all_day, men, one_day, one_person, patient, ward_of, women }
import /src/waits { Cause }

fn waited(plan: Plan, id: Size, cause: Cause) -> Int {
  beds.simulate(plan).journeys[id].wait.minutes[Int(cause)]
}

test "a wait for a closed room counts as one for lack of a bed" {
  var plan = one_day([ward_of([2])], [patient(0)])
  plan.wards[0].rooms[0].closures = [Period { from: 0, until: 600 }]
  expect waited(plan, 0, :no_bed) == 600
}

test "a wait for a porter to make a move counts as one for the room" {
  var plan = one_day([ward_of([2, 1])], [patient(0), patient(100, men)])
  plan.wards[0].rooms[1].restriction = :only(women)
  plan.porters = [one_person(0, 60)]
  expect (waited(plan, 1, :room_restriction), waited(plan, 1, :porter)) == (1340, 0)
}

test "isolation is the reason given, even if the room is also kept for another group" {
  var plan = one_day([ward_of([2])], [patient(0, is_isolated: true), patient(100, men)])
  plan.wards[0].rooms[0].restriction = :only(women)
  expect beds.simulate(plan).beds[1].spells.last()?.use == :blocked_by_isolation
}
