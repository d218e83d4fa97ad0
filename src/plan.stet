// What the caller supplies. Times are minutes from the start of the run, which is midnight at the
// start of a Monday.

pub const minutes_per_hour = 60
pub const minutes_per_day = 24 * minutes_per_hour
pub const minutes_per_week = 7 * minutes_per_day

// Every time and count fits in 32 bits, so that sums of them can't overflow.
const largest = 2_147_483_647

// Who may use a room.
pub type Restriction =
  // Anyone may, and groups may share it.
  | mixed
  // Anyone may while it's empty, and then only that patient's group, as in a single-sex bay.
  | one_group
  // Only this group may, even while it's empty.
  | only(Int)

// The minutes from `from` up to, but not including, `until`.
pub data Period { from: Int, until: Int }

pub spec fn covers(periods: [Period], minute: Int) -> Bool {
  any period in periods { period.from <= minute < period.until }
}

// Whether they're in order, none is empty, and no two touch.
pub spec fn are_apart(periods: [Period]) -> Bool {
  every at, period in periods {
    period.from < period.until and every earlier in 0..at { periods[earlier].until < period.from }
  }
}

// What makes a room a spare one, which is stood down until someone has waited too long.
pub data Escalation {
  // How long someone has to have waited for it to be opened.
  trigger: Int,
  // How long it then stays open.
  length: Int,
}

pub data RoomPlan {
  beds: Int,
  restriction: Restriction = :one_group,
  // When the room takes nobody new. These may overlap.
  closures: List<Period> = [],
  // This is none for an ordinary room.
  escalation: Escalation? = none,
}

// Whether the periods cover just the minutes that the room's closures do.
pub spec fn RoomPlan.is_closed_in(self, periods: [Period]) -> Bool {
  every minute: Int { covers(periods, minute) == covers(@closures, minute) }
}

// When the room is closed.
pub fn RoomPlan.closed_periods(self) -> List<Period> {
  claim @is_closed_in(result) and are_apart(result)

  closures = @closures.sorted_by(closure => closure.from)
  var periods = List<Period>()
  for at, closure in closures {
    invariant every period in periods {
      every later in closures[at..] { period.from <= later.from }
    }

    invariant every minute: Int { covers(periods, minute) == covers(closures[..at], minute) }

    if edit periods.last() is some(last) and closure.from <= last.until {
      last.until = max(last.until, closure.until)
    } else if closure.from < closure.until {
      periods.push(closure)
    }
  }

  periods
}

// How a ward sends its patients home.
pub data Habit {
  // The minutes of the week at which discharges are decided. With none, they're decided at once.
  rounds: List<Int> = [],
  // The minutes from that decision to leaving. Each patient draws one. With none, there's no delay.
  delays: List<Int> = [],
}

pub data Ward { rooms: List<RoomPlan>, habit: Habit = Habit {} }

// What makes a bed suitable for a patient.
pub data Need {
  // The wards that can care for the patient, best first, by their positions in the plan.
  wards: List<Int>,
  // Any number that the caller chooses, such as one for women and one for men.
  group: Int = 0,
  // An isolated patient shares a room with nobody, and their bed then needs a deep clean.
  is_isolated: Bool = false,
}

// A bed, by its positions in the plan, which are those that the report gives it.
pub data StartingBed { ward: Int, room: Int, bed: Int }

pub data Arrival {
  minute: Int,
  need: Need,
  // The minutes from reaching a bed to being fit to leave.
  care_minutes: Int,
  // The bed that they're already in at minute 0. This is none for someone who has to wait for one.
  starting_bed: StartingBed? = none,
}

// A shift that's worked every day. It may run past midnight.
pub data Shift { start: Int, minutes: Int, people: Int }

pub data Plan {
  // How long the run lasts.
  hours: Int,
  wards: List<Ward>,
  // These may be in any order. A patient is known only by their position here.
  arrivals: List<Arrival>,
  cleaners: List<Shift>,
  porters: List<Shift>,
  clean_minutes: Int,
  deep_clean_minutes: Int,
  // How long a porter takes to bring a patient to a bed.
  trip_minutes: Int,
  // How often one patient may be moved from one bed to another.
  move_limit: Int,
  // Decides which delay each patient draws.
  seed: Int = 0,
}

pub spec fn Ward.bed_count(self) -> Int { @rooms.sum(room => room.beds) }

pub spec fn Plan.bed_count(self) -> Int { @wards.sum(ward => ward.bed_count()) }

pub spec fn Plan.starts_in_bed(self, patient: Int) -> Bool {
  @arrivals.get(patient)?.starting_bed is not none
}

// Whether every number is in the range that NOTES.md gives. These don't use `largest` or the other
// constants, so that a slip in one of those is caught.
pub spec fn Plan.is_valid(self) -> Bool {
  fits(@hours * 60, from: 1)
    and fits(@clean_minutes, from: 1)
    and fits(@deep_clean_minutes, from: 1)
    and fits(@trip_minutes, from: 1)
    and fits(@move_limit, from: 0)
    and every ward in @wards { ward.is_valid() }
    and every shift in @cleaners { shift.is_valid() }
    and every shift in @porters { shift.is_valid() }
    and every arrival in @arrivals { arrival.is_valid(@wards.size) }
}

spec fn Ward.is_valid(self) -> Bool {
  every room in @rooms { room.is_valid() }
    and every round in @habit.rounds { 0 <= round < 7 * 24 * 60 }
    and every delay in @habit.delays { fits(delay, from: 0) }
}

spec fn RoomPlan.is_valid(self) -> Bool {
  fits(@beds, from: 1)
    and every closure in @closures {
      fits(closure.from, from: 0) and fits(closure.until, from: closure.from)
    }
    and if @escalation is some(escalation) {
      fits(escalation.trigger, from: 0) and fits(escalation.length, from: 1)
    }
}

spec fn Shift.is_valid(self) -> Bool {
  0 <= @start < 24 * 60 and 1 <= @minutes <= 24 * 60 and fits(@people, from: 0)
}

spec fn Arrival.is_valid(self, ward_count: Int) -> Bool {
  fits(@minute, from: 0)
    and fits(@care_minutes, from: 1)
    and fits(@need.wards.size, from: 1)
    and every ward in @need.wards { 0 <= ward < ward_count }
}

spec fn fits(number: Int, from: Int) -> Bool { from <= number < 1 << 31 }

// A number in the plan that isn't from `low` to `high`.
pub data OutOfRange {
  field: Text,
  value: Int,
  low: Int,
  high: Int,
  // What's wrong, in words, if the range alone wouldn't explain it.
  reason: Text = "",
}

// Fails with the first number that's out of range.
pub fn Plan.validate(self) fails OutOfRange {
  claim succeeds == @is_valid()

  check_range("hours", @hours, 1, largest / minutes_per_hour)
  check_range("clean_minutes", @clean_minutes, 1, largest)
  check_range("deep_clean_minutes", @deep_clean_minutes, 1, largest)
  check_range("trip_minutes", @trip_minutes, 1, largest)
  check_range("move_limit", @move_limit, 0, largest)
  for at, ward in @wards { ward.validate("wards[{at}]") }
  for at, shift in @cleaners { shift.validate("cleaners[{at}]") }
  for at, shift in @porters { shift.validate("porters[{at}]") }
  for at, arrival in @arrivals { arrival.validate("arrivals[{at}]", @wards.size) }
}

fn Ward.validate(self, name: Str) {
  claim succeeds == @is_valid()

  for at, room in @rooms { room.validate("{name}.rooms[{at}]") }
  for at, round in @habit.rounds {
    check_range("{name}.habit.rounds[{at}]", round, 0, minutes_per_week - 1)
  }

  for at, delay in @habit.delays { check_range("{name}.habit.delays[{at}]", delay, 0, largest) }
}

fn RoomPlan.validate(self, name: Str) {
  claim succeeds == @is_valid()

  check_range("{name}.beds", @beds, 1, largest)
  for at, closure in @closures {
    check_range("{name}.closures[{at}].from", closure.from, 0, largest)
    check_range("{name}.closures[{at}].until", closure.until, closure.from, largest)
  }

  if @escalation is some(escalation) {
    check_range("{name}.escalation.trigger", escalation.trigger, 0, largest)
    check_range("{name}.escalation.length", escalation.length, 1, largest)
  }
}

fn Shift.validate(self, name: Str) {
  claim succeeds == @is_valid()

  check_range("{name}.start", @start, 0, minutes_per_day - 1)
  check_range("{name}.minutes", @minutes, 1, minutes_per_day)
  check_range("{name}.people", @people, 0, largest)
}

fn Arrival.validate(self, name: Str, ward_count: Size) {
  claim succeeds == @is_valid(ward_count)

  check_range("{name}.minute", @minute, 0, largest)
  check_range("{name}.care_minutes", @care_minutes, 1, largest)
  if ward_count == 0 {
    reason = "{name} needs a ward, but the plan has no wards"
    fail OutOfRange { field: "the size of wards", value: 0, low: 1, high: largest, reason }
  }

  check_range("the size of {name}.need.wards", @need.wards.size, 1, largest)
  for at, ward in @need.wards {
    check_range("{name}.need.wards[{at}]", ward, 0, ward_count - 1)
  }
}

fn check_range(field: Str, value: Int, low: Int, high: Int) {
  if not low <= value <= high { fail OutOfRange { field, value, low, high } }
}
