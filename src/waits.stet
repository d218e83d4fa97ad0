// Why a patient is waiting, and for how long they have.

import ./plan { Need }
import ./vacancies { Vacancies }

// A vacancy is a bed in an open room that's nobody's, whether it's clean or dirty.
pub type Cause =
  // There was no vacancy in the whole hospital.
  | no_bed
  // There were vacancies, but only on wards that couldn't care for them.
  | wrong_ward
  // One of their wards had a vacancy, but in a room that they couldn't use.
  | room_restriction
  // They had been promised a bed, which wasn't yet clean.
  | cleaning
  // Their bed was ready, and no porter was spare.
  | porter
  // They were on their way.
  | trip

pub data Wait {
  // By the position of each Cause.
  minutes: [Int; Cause.all.size] = [0; Cause.all.size],
}

pub fn Wait.add(edit self, cause: Cause, minutes: Int) { @minutes[Int(cause)] += minutes }

// Adds what a running total has gained between `before` and `after`.
pub fn Wait.add_growth(edit self, before: Wait, after: Wait) {
  for at, edit minutes in @minutes { minutes += after.minutes[at] - before.minutes[at] }
}

// Why a patient hasn't been promised a bed. This is right only once all who can be have been.
pub fn why_no_bed(need: Need, vacancies: Vacancies) -> Cause {
  if need.wards.any(ward => not vacancies.by_ward[ward].is_empty()) { return :room_restriction }
  if vacancies.is_any { :wrong_ward } else { :no_bed }
}
