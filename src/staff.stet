// The cleaners or the porters: who is on duty, and who is busy.

import ./plan { Shift, minutes_per_day }

// A shift's position among its team's shifts.
pub type ShiftPosition = Size

pub type Team { shifts: List<Shift>, busy: List<Size> }
  claim @busy.size == @shifts.size

// Whether some shift is on duty, and has more people than jobs.
pub spec fn Team.could_start_job(self, now: Int) -> Bool {
  any at, shift in @shifts {
    (now - shift.start).floor_mod(24 * 60) < shift.minutes and @busy[at] < shift.people
  }
}

// Whether someone else would still be spare, once one person had started a job.
pub spec fn Team.could_start_two_jobs(self, now: Int) -> Bool {
  any i in 0..@shifts.size {
    any j in 0..@shifts.size { @are_both_spare(i, j, now) }
  }
}

// Whether each shift has someone spare, or two people if they're the same shift.
spec fn Team.are_both_spare(self, i: Int, j: Int, now: Int) -> Bool {
  @spare_on(i, now) > 0 and @spare_on(j, now) > if i == j { 1 } else { 0 }
}

spec fn Team.spare_on(self, at: Int, now: Int) -> Int {
  shift = @shifts.get(at) else return 0
  if (now - shift.start).floor_mod(24 * 60) < shift.minutes { shift.people - @busy[at] } else { 0 }
}

// Whether some shift that has people is on duty, however busy they are.
pub spec fn Team.covers_minute(self, now: Int) -> Bool {
  any shift in @shifts {
    (now - shift.start).floor_mod(24 * 60) < shift.minutes and shift.people > 0
  }
}

pub fn Team.new(shifts: [Shift]) -> Team {
  Team { shifts: copy shifts, busy: List.filled(shifts.size, 0) }
}

pub fn Team.has_someone_spare(self, now: Int) -> Bool {
  claim result == @could_start_job(now)

  @spare_shift(now) is not none
}

pub fn Team.has_two_spare(self, now: Int) -> Bool {
  claim result == @could_start_two_jobs(now)

  var has_one = false
  for at, shift in @shifts {
    if not is_on_duty(shift, now) or @busy[at] >= shift.people { continue }
    if has_one or @busy[at] + 1 < shift.people { return true }
    has_one = true
  }

  false
}

pub fn Team.has_someone_on_shift(self, now: Int) -> Bool {
  claim result == @covers_minute(now)

  @shifts.any(shift => is_on_duty(shift, now) and shift.people > 0)
}

// Gives a job to someone who is spare, and returns their shift. They'll finish the job even if the
// shift ends first.
pub fn Team.start_job(edit self, now: Int) -> ShiftPosition {
  shift = @spare_shift(now) else panic("someone is spare")
  @busy[shift] += 1
  shift
}

pub fn Team.finish_job(edit self, shift: ShiftPosition) { @busy[shift] -= 1 }

// The first minute after `now` at which a shift starts.
pub fn Team.next_start(self, now: Int) -> Int? {
  @shifts.map(shift => now + minutes_per_day - minutes_since_start(shift, now)).min()
}

// The first minute after `now` at which a shift ends.
pub fn Team.next_end(self, now: Int) -> Int? {
  @shifts
    .map(shift => now + minutes_per_day - minutes_since_start(shift, now - shift.minutes))
    .min()
}

fn Team.spare_shift(self, now: Int) -> ShiftPosition? {
  for at, shift in @shifts {
    if is_on_duty(shift, now) and @busy[at] < shift.people { return at }
  }

  none
}

fn is_on_duty(shift: Shift, now: Int) -> Bool { minutes_since_start(shift, now) < shift.minutes }

fn minutes_since_start(shift: Shift, now: Int) -> Int {
  (now - shift.start).floor_mod(minutes_per_day)
}
