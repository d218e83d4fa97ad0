// Why a patient is waiting, and for how long they have.

import ./plan { Period }
import ./vacancies { Vacancies }

// A vacancy is a bed in an open room that's nobody's, whether it's clean or dirty.
pub type Cause =
  // There was no vacancy in the whole hospital.
  | no_bed
  // There were vacancies, but only on wards that couldn't care for them.
  | wrong_ward
  // One of their wards had a vacancy, but in a room that they couldn't use.
  | room_restriction
  // They had been promised a bed, which wasn't yet clean.
  | cleaning
  // Their bed was ready, and no porter was spare.
  | porter
  // They were on their way.
  | trip

pub data Wait {
  // By the position of each Cause.
  minutes: [Int; Cause.all.size] = [0; Cause.all.size],
}

pub fn Wait.add(edit self, cause: Cause, minutes: Int) { @minutes[Int(cause)] += minutes }

// Adds what a running total has gained between `before` and `after`.
pub fn Wait.add_growth(edit self, before: Wait, after: Wait) {
  for at, edit minutes in @minutes { minutes += after.minutes[at] - before.minutes[at] }
}

// Counts the waits of those who have been promised no bed. Their cause depends only on which wards
// have a vacancy, so that's all it records as time passes, however many are waiting.
pub type Ledger {
  // This clock need only run while someone is waiting.
  now: Int = 0,
  // When each ward had a vacancy, in order.
  vacant_periods: List<List<Period>>,
  // For how long no ward has had one, in all.
  full_minutes: Int = 0,
  // One for each list of wards that someone is waiting for.
  tallies: Map<List<Int>, Tally> = Map(),
}

// Patients who list the same wards wait for the same cause, so they share a running total. Each
// one's wait is what that gains between their start and their stop.
data Tally { patients: Size = 0, total: Wait = Wait {}, counted_until: Int, full_minutes: Int }

pub fn Ledger.new(ward_count: Size) -> Ledger {
  Ledger { vacant_periods: List.filled(ward_count, List<Period>()) }
}

// The causes are right only if all who could have one of these vacancies have been promised a bed.
pub fn Ledger.pass_time(edit self, minutes: Int, vacancies: Vacancies) {
  from = @now
  @now += minutes
  if not vacancies.is_any { @full_minutes += minutes }
  for ward, edit periods in @vacant_periods {
    if vacancies.by_ward[ward].is_empty() { continue }
    if edit periods.last() is some(last) and last.until == from {
      last.until = @now
    } else {
      periods.push(Period { from, until: @now })
    }
  }
}

// Someone starts to wait for these wards. Returns their running total.
pub fn Ledger.start(edit self, wards: [Int]) -> Wait {
  fresh = Tally { counted_until: @now, full_minutes: @full_minutes }
  var tally = @up_to_date(@tallies.get(wards) else fresh, wards)
  tally.patients += 1
  @tallies[wards] = tally
  tally.total
}

// Someone stops waiting for these wards. Returns their running total.
pub fn Ledger.stop(edit self, wards: [Int]) -> Wait {
  var tally = @up_to_date(@tallies.get(wards) else panic("this wait was started"), wards)
  tally.patients -= 1
  if tally.patients == 0 { @tallies.swap_remove(wards) } else { @tallies[wards] = tally }
  tally.total
}

fn Ledger.up_to_date(self, tally: Tally, wards: [Int]) -> Tally {
  full = @full_minutes - tally.full_minutes
  vacant = @minutes_vacant(wards, since: tally.counted_until)
  var total = tally.total
  total.add(:no_bed, full)
  total.add(:room_restriction, vacant)
  total.add(:wrong_ward, @now - tally.counted_until - full - vacant)
  Tally { ..tally, total, counted_until: @now, full_minutes: @full_minutes }
}

// In how many of the minutes from `since` on at least one of the wards had a vacancy.
fn Ledger.minutes_vacant(self, wards: [Int], since: Int) -> Int {
  var recent = List<Period>()
  for ward in wards {
    periods = @vacant_periods[ward]
    recent.extend(periods[periods.partition_point(period => period.until <= since)..])
  }

  recent.sort_by(period => period.from)
  var minutes = 0, counted_until = since
  for period in recent {
    if period.until <= counted_until { continue }
    minutes += period.until - max(period.from, counted_until)
    counted_until = period.until
  }

  minutes
}
