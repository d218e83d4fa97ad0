// What a closure does to a room and its patients. room_closed.tests has the waits that it causes.

import ./board { Census }
import ./hospital
import ./samples { admissions, one_day, patient, ward_of, with_closure }

test "a room stays closed until the last of its overlapping closures ends" {
  plan = with_closure(one_day([ward_of([1])], [patient(0)]), 50, 200)
  report = hospital.run(with_closure(plan, 0, 100))
  expect report.journeys[0].admitted == 210
  expect report.hours[0].census == Census { closed: 1 }
  expect report.beds[0].spells[0].use == :closed and report.beds[0].spells[0].until == 200
}

test "a closure of no length does nothing" {
  expect admissions(with_closure(one_day([ward_of([1])], [patient(5)]), 5, 5)) == [15]
}

test "a closure turns nobody out, even if they're still on their way" {
  report =
    hospital.run(with_closure(one_day([ward_of([1])], [patient(0, care_minutes: 50)]), 5, 900))
  expect report.beds[0].spells.map(spell => spell.use)
    == [:patient_on_the_way, :occupied, :being_cleaned, :closed, :no_demand]
}

test "someone who loses a promised bed to a closure keeps their turn" {
  plan = one_day([ward_of([1])], [patient(0, care_minutes: 50), patient(1), patient(2)])
  expect admissions(with_closure(plan, 70, 300)) == [10, 310, none]
}
