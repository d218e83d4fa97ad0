// One room and its beds. Nothing outside this module can change a bed.

import ./plan { Escalation, Period, Restriction }

// What a room has to know about a patient.
pub data Guest { patient: Size, group: Int, is_isolated: Bool }

// A bed goes round these stages in order.
pub type Stage = clean | patient_on_the_way | occupied | awaiting_cleaner | being_cleaned

// The holder is whoever is in the bed, or has been promised it.
pub data Bed { stage: Stage = :clean, holder: Guest? = none }

pub type State = occupied | reserved | dirty | closed | free

pub type Room {
  pub readonly ward: Size,
  pub readonly restriction: Restriction,
  pub readonly escalation: Escalation?,
  pub readonly beds: List<Bed>,
  pub readonly closed_periods: List<Period>,
  // Whether it's in one of those.
  pub readonly is_closed: Bool = false,
  pub readonly is_stood_down: Bool,
}
  claim if @is_stood_down { @escalation is not none }
  claim plan.are_apart(@closed_periods)

  // A bed that's in use is somebody's.
  claim every bed in @beds {
    if bed.stage is :patient_on_the_way | :occupied { bed.holder is not none }
  }

  // A room that's kept for one group holds nobody from another.
  claim every bed in @beds {
    if bed.holder is some(guest) and @restriction is :only(group) { guest.group == group }
  }

  // Nobody shares with an isolated patient, and groups share only in a mixed room.
  claim every i in 0..@beds.size {
    every j in 0..@beds.size {
      if i != j and @beds[i].holder is some(a) and @beds[j].holder is some(b) {
        not a.is_isolated and (a.group == b.group or @restriction is :mixed)
      }
    }
  }

  claim every method {
    @ward == old @ward
      and @restriction == old @restriction
      and @escalation == old @escalation
      and @closed_periods == old @closed_periods
      and @beds.size == old @beds.size
  }

  claim every method {
    every i in 0..@beds.size {
      may_become((old @beds)[i], @beds[i], old @is_closed or old @is_stood_down)
    }
  }

// All that one step may do to a bed.
pub spec fn may_become(before: Bed, after: Bed, is_shut: Bool) -> Bool {
  is_same_holder = after.holder == before.holder
  if after.stage == before.stage {
    // A promise is never passed straight to someone else, and a shut room makes none.
    return is_same_holder or after.holder is none or (before.holder is none and not is_shut)
  }

  // No stage is skipped, so a bed is cleaned between one patient and the next.
  match before.stage {
    :clean => after.stage is :patient_on_the_way and is_same_holder
    :patient_on_the_way => after.stage is :occupied and is_same_holder
    :occupied => after.stage is :awaiting_cleaner and after.holder is none
    :awaiting_cleaner => after.stage is :being_cleaned and is_same_holder
    :being_cleaned => after.stage is :clean and is_same_holder
  }
}

pub fn Room.new(
  ward: Size,
  restriction: Restriction,
  beds: Size,
  escalation: Escalation? = none,
  take closed_periods: List<Period> = [],
) -> Room {
  proved require plan.are_apart(closed_periods)

  Room {
    ward,
    restriction,
    escalation,
    beds: List.filled(beds, Bed {}),
    closed_periods,
    is_stood_down: escalation is not none,
  }
}

// Whether the room takes nobody new.
pub fn Room.is_shut(self) -> Bool { @is_closed or @is_stood_down }

// Whether a closure covers any minute from `first` up to and including `last`.
pub spec fn Room.has_closure_within(self, first: Int, last: Int) -> Bool {
  any period in @closed_periods { max(period.from, first) <= min(period.until - 1, last) }
}

pub fn Room.closes_within(self, first: Int, last: Int) -> Bool {
  claim result == @has_closure_within(first, last)

  next = @closed_periods.partition_point(period => period.until <= first)
  @closed_periods.get(next) is some(period) and max(period.from, first) <= last
}

pub fn Bed.is_held_by(self, patient: Size) -> Bool {
  @holder is some(guest) and guest.patient == patient
}

// Whether a patient is in the bed, or a porter is bringing one.
pub fn Bed.is_in_use(self) -> Bool { @stage is :patient_on_the_way | :occupied }

pub fn Bed.is_dirty(self) -> Bool { @stage is :awaiting_cleaner | :being_cleaned }

// Whether it hasn't stood down, or has anyone in it or on their way to it.
pub fn Room.is_staffed(self) -> Bool { not @is_stood_down or @beds.any(bed => bed.is_in_use()) }

pub fn Room.state_of(self, bed: Bed) -> State {
  match bed.stage {
    :occupied => :occupied
    :awaiting_cleaner | :being_cleaned => :dirty
    :patient_on_the_way => :reserved
    :clean if bed.holder is not none => :reserved
    :clean => if @is_shut() { :closed } else { :free }
  }
}

// The rule for who may come in. Claims use this and the code uses `accepts`, so that one slip can't
// change both.
pub spec fn Room.is_open_to(self, guest: Guest, without: Size?) -> Bool {
  not @is_closed and not @is_stood_down and @is_fit_for(guest.group, guest.is_isolated, without)
}

// That rule, as if the room weren't shut.
pub spec fn Room.is_fit_for(self, group: Int, is_isolated: Bool, without: Size?) -> Bool {
  (if @restriction is :only(kept_for) { group == kept_for }) and every bed in @beds {
    if bed.holder is some(other) and other.patient != without {
      not is_isolated and not other.is_isolated and (group == other.group or @restriction is :mixed)
    }
  }
}

// Whether the room would take this guest, if the patient `without` had given up their bed in it.
pub fn Room.accepts(self, guest: Guest, without: Size? = none) -> Bool {
  claim result == @is_open_to(guest, without)

  not @is_shut() and @accepts_when_open(guest.group, guest.is_isolated, without)
}

pub fn Room.accepts_when_open(self, group: Int, is_isolated: Bool, without: Size? = none) -> Bool {
  claim result == @is_fit_for(group, is_isolated, without)

  if @restriction is :only(kept_for) and kept_for != group { return false }
  @beds.all(bed => {
    other = bed.holder else return true
    other.patient == without or @may_share(group, is_isolated, other)
  })
}

fn Room.may_share(self, group: Int, is_isolated: Bool, other: Guest) -> Bool {
  if is_isolated or other.is_isolated { return false }
  group == other.group or @restriction is :mixed
}

// The bed may still be dirty.
pub fn Room.promise(edit self, bed: Size, guest: Guest) {
  require bed < @beds.size and @beds[bed].holder is none and @accepts(guest)
  proved require bed < @beds.size and @beds[bed].holder is none and @is_open_to(guest, none)

  @beds[bed].holder = guest
}

pub fn Room.withdraw_promise(edit self, bed: Size) {
  require bed < @beds.size and not @beds[bed].is_in_use()

  @beds[bed].holder = none
}

pub fn Room.send_for_patient(edit self, bed: Size) {
  require bed < @beds.size and @beds[bed].stage is :clean and @beds[bed].holder is not none

  @beds[bed].stage = :patient_on_the_way
}

pub fn Room.fill(edit self, bed: Size) {
  require bed < @beds.size and @beds[bed].stage is :patient_on_the_way

  @beds[bed].stage = :occupied
}

pub fn Room.vacate(edit self, bed: Size) {
  require bed < @beds.size and @beds[bed].stage is :occupied

  @beds[bed] = Bed { stage: :awaiting_cleaner }
}

pub fn Room.start_cleaning(edit self, bed: Size) {
  require bed < @beds.size and @beds[bed].stage is :awaiting_cleaner

  @beds[bed].stage = :being_cleaned
}

pub fn Room.finish_cleaning(edit self, bed: Size) {
  require bed < @beds.size and @beds[bed].stage is :being_cleaned

  @beds[bed].stage = :clean
}

pub fn Room.set_closed(edit self, is_closed: Bool) { @is_closed = is_closed }

pub fn Room.set_stood_down(edit self, is_stood_down: Bool) {
  require @escalation is not none

  @is_stood_down = is_stood_down
}
