// Why a patient is waiting, and for how long they have.

import ./lines { Want }
import ./periods { Periods }
import ./plan { Need, Period }
import ./vacancies { Vacancies }

// A vacancy is a bed in an open room that's nobody's, whether it's clean or dirty.
pub type Cause =
  // There was no vacancy in the whole hospital.
  | no_bed
  // There were vacancies, but only on wards that couldn't care for them.
  | wrong_ward
  // One of their wards had a vacancy, but in a room that they couldn't use.
  | room_restriction
  // They had been promised a bed, which wasn't yet clean.
  | cleaning
  // Their bed was ready, and no porter was spare.
  | porter
  // They were on their way.
  | trip
  // They had been promised no bed, and a closed room had one that was nobody's and would have
  // suited them. This comes ahead of the first three.
  | room_closed

pub data Wait {
  // By the position of each Cause.
  minutes: [Int; Cause.all.size] = [0; Cause.all.size],
}

pub fn Wait.add(edit self, cause: Cause, minutes: Int) { @minutes[Int(cause)] += minutes }

// Adds what a running total has gained between `before` and `after`.
pub fn Wait.add_growth(edit self, before: Wait, after: Wait) {
  for at, edit minutes in @minutes { minutes += after.minutes[at] - before.minutes[at] }
}

// Counts the waits of those who have been promised no bed. Their cause depends only on which wards
// have a vacancy and which lines are shut out of a room, so that's all it records as time passes,
// however many are waiting.
pub type Ledger {
  // This clock need only run while someone is waiting.
  now: Int = 0,
  // When each ward had a vacancy.
  vacant: List<Periods>,
  // When no ward had one.
  full: Periods = Periods.new(),
  // When a closed room had a bed for those in each line.
  shut_out: Map<Want, Periods> = Map(),
  // One for each need that someone is waiting with.
  tallies: Map<Need, Tally> = Map(),
}

// Patients with the same need wait for the same cause, so they share a running total. Each one's
// wait is what that gains between their start and their stop.
data Tally { patients: Size = 0, total: Wait = Wait {}, counted_until: Int }

pub fn Ledger.new(ward_count: Size) -> Ledger {
  Ledger { vacant: List.filled(ward_count, Periods.new()) }
}

// The causes are right only if all who could have one of these vacancies have been promised a bed.
pub fn Ledger.pass_time(edit self, minutes: Int, vacancies: Vacancies, shut_out: [Want]) {
  period = Period { from: @now, until: @now + minutes }
  @now = period.until
  if not vacancies.is_any { @full.add(period) }
  for ward, edit periods in @vacant {
    if not vacancies.by_ward[ward].is_empty() { periods.add(period) }
  }

  for want in shut_out { @shut_out.get_or_insert(want, Periods.new()).add(period) }
}

// Someone starts to wait with this need. Returns their running total.
pub fn Ledger.start(edit self, need: Need) -> Wait {
  key = tally_key(need)
  var tally = @up_to_date(@tallies.get(key) else Tally { counted_until: @now }, key)
  tally.patients += 1
  @tallies[key] = tally
  tally.total
}

// Someone stops waiting with this need. Returns their running total.
pub fn Ledger.stop(edit self, need: Need) -> Wait {
  key = tally_key(need)
  var tally = @up_to_date(@tallies.get(key) else panic("this wait was started"), key)
  tally.patients -= 1
  if tally.patients == 0 { @tallies.swap_remove(key) } else { @tallies[key] = tally }
  tally.total
}

// The order of a patient's wards doesn't change their cause, and the more who share a tally, the
// fewer periods have to be read for each.
fn tally_key(need: Need) -> Need { Need { ..need, wards: need.wards.sorted() } }

fn Ledger.up_to_date(self, tally: Tally, need: Need) -> Tally {
  since = tally.counted_until
  var vacant_periods = List<Period>(), closed_periods = List<Period>()
  for ward in need.wards {
    vacant_periods.extend(@vacant[ward].ending_after(since))
    if @shut_out.get(Want.new(ward, need)) is some(periods) {
      closed_periods.extend(periods.ending_after(since))
    }
  }

  closed = Periods.union(closed_periods)
  room_closed = closed.minutes_since(since)
  no_bed = @full.minutes_since(since, outside: closed)
  room_restriction = Periods.union(vacant_periods).minutes_since(since, outside: closed)

  var total = tally.total
  total.add(:room_closed, room_closed)
  total.add(:no_bed, no_bed)
  total.add(:room_restriction, room_restriction)
  total.add(:wrong_ward, @now - since - room_closed - no_bed - room_restriction)
  Tally { ..tally, total, counted_until: @now }
}
