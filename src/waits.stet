// Why a patient is waiting, and for how long they have.

import ./lines { Want }
import ./minutes { Minutes, Page, minutes_per_page }
import ./plan { Need, Period }
import ./vacancies { Vacancies }

// A vacancy is a bed in an open room that's nobody's, whether it's clean or dirty.
pub type Cause =
  // There was no vacancy in the whole hospital.
  | no_bed
  // There were vacancies, but only on wards that couldn't care for them.
  | wrong_ward
  // One of their wards had a vacancy, but in a room that they couldn't use.
  | room_restriction
  // They had been promised a bed, which wasn't yet clean.
  | cleaning
  // Their bed was ready, and no porter was spare.
  | porter
  // They were on their way.
  | trip
  // They had been promised no bed, and a closed room had one that was nobody's and would have
  // suited them. This comes ahead of the first three.
  | room_closed

pub data Wait {
  // By the position of each Cause.
  minutes: [Int; Cause.all.size] = [0; Cause.all.size],
}

pub fn Wait.add(edit self, cause: Cause, minutes: Int) { @minutes[Int(cause)] += minutes }

// Adds what a running total has gained between `before` and `after`.
pub fn Wait.add_growth(edit self, before: Wait, after: Wait) {
  for at, edit minutes in @minutes { minutes += after.minutes[at] - before.minutes[at] }
}

// Counts the waits of those who have been promised no bed. Their cause depends only on which wards
// have a vacancy and which lines are shut out of a room, so that's all it records as time passes,
// however many are waiting.
pub type Ledger {
  // This clock need only run while someone is waiting.
  now: Int = 0,
  // When each ward had a vacancy.
  vacant: List<Minutes>,
  // When no ward had one.
  full: Minutes = Minutes.new(),
  // When a closed room had a bed for those in each line.
  shut_out: Map<Want, Minutes> = Map(),
  // One for each need that someone is waiting with.
  tallies: Map<Need, Tally> = Map(),
}

// Patients with the same need wait for the same cause, so they share a running total. Each one's
// wait is what that gains between their start and their stop. It's kept up to `next_page`.
data Tally { patients: Size = 0, total: Wait = Wait {}, next_page: Int }

pub fn Ledger.new(ward_count: Size) -> Ledger {
  Ledger { vacant: List.filled(ward_count, Minutes.new()) }
}

// The causes are right only if all who could have one of these vacancies have been promised a bed.
pub fn Ledger.pass_time(edit self, minutes: Int, vacancies: Vacancies, shut_out: [Want]) {
  period = Period { from: @now, until: @now + minutes }
  @now = period.until
  if not vacancies.is_any { @full.add(period) }
  for ward, edit vacant in @vacant {
    if not vacancies.by_ward[ward].is_empty() { vacant.add(period) }
  }

  for want in shut_out { @shut_out.get_or_insert(want, Minutes.new()).add(period) }
}

// Someone starts to wait with this need. Returns their running total.
pub fn Ledger.start(edit self, need: Need) -> Wait {
  key = tally_key(need)
  var tally = @tallies.get(key) else Tally { next_page: @now / minutes_per_page }
  total = @running_total(edit tally, key)
  tally.patients += 1
  @tallies[key] = tally
  total
}

// Someone stops waiting with this need. Returns their running total.
pub fn Ledger.stop(edit self, need: Need) -> Wait {
  key = tally_key(need)
  var tally = @tallies.get(key) else panic("this wait was started")
  total = @running_total(edit tally, key)
  tally.patients -= 1
  if tally.patients == 0 { @tallies.swap_remove(key) } else { @tallies[key] = tally }
  total
}

// The order of a patient's wards doesn't change their cause, and the more who share a tally, the
// fewer pages have to be read for each.
fn tally_key(need: Need) -> Need { Need { ..need, wards: need.wards.sorted() } }

// Adds the finished pages to the tally, and returns its total with the unfinished one.
fn Ledger.running_total(self, edit tally: Tally, need: Need) -> Wait {
  current = @now / minutes_per_page
  while tally.next_page < current { @count_alike_pages(edit tally, need, current) }

  var with_current = copy tally
  @count_alike_pages(edit with_current, need, current + 1)
  with_current.total
}

// Adds the tally's next page to it, with any like it that follow and come before the page `end`.
fn Ledger.count_alike_pages(self, edit tally: Tally, need: Need, end: Int) {
  first = tally.next_page
  var until = end, full = Page.new(), vacant = Page.new(), closed = Page.new()
  @full.read_page(first, edit full, edit until)
  for ward in need.wards {
    @vacant[ward].read_page(first, edit vacant, edit until)
    if @shut_out.get(Want.new(ward, need)) is some(shut_out) {
      shut_out.read_page(first, edit closed, edit until)
    }
  }

  room_closed = closed.size()
  no_bed = full.size_without(closed)
  room_restriction = vacant.size_without(closed)
  elapsed = min(@now - first * minutes_per_page, minutes_per_page)

  pages = until - first
  tally.total.add(:room_closed, pages * room_closed)
  tally.total.add(:no_bed, pages * no_bed)
  tally.total.add(:room_restriction, pages * room_restriction)
  tally.total.add(:wrong_ward, pages * (elapsed - room_closed - no_bed - room_restriction))
  tally.next_page = until
}
