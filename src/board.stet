// The bed board: every room in the hospital, and who holds which bed. It decides nothing, but each
// decision is carried out here, and one that would break a rule panics.

import bitset { BitSet }

import ./plan { Plan, RoomPlan }
import ./room { Bed, Guest, Room }

// A bed, by its room's position on the board and its own position in that room.
pub data Place { room: Size, bed: Size }

Place is Ordered

pub data Patient {
  guest: Guest,
  // The wards that can care for them, best first.
  wards: List<Int>,
  // The bed that they're in, or have been promised.
  place: Place? = none,
  // How often they've set off for a bed, counting one that they started in. Each trip but the first
  // is a move.
  trips: Size = 0,
}

// How many beds are in each state.
pub data Census {
  occupied: Int = 0,
  reserved: Int = 0,
  dirty: Int = 0,
  closed: Int = 0,
  free: Int = 0,
}

pub spec fn Census.total(self) -> Int { @occupied + @reserved + @dirty + @closed + @free }

pub spec fn bed_count(rooms: [Room]) -> Int { rooms.sum(room => room.beds.size) }

pub type Board {
  // These are in the plan's order.
  pub readonly rooms: List<Room>,
  // The positions of each ward's rooms.
  pub readonly rooms_by_ward: List<List<Size>>,
  // The positions of the escalation rooms, in order.
  pub readonly escalation_rooms: List<Size>,
  pub readonly patients: List<Patient>,
  // Each patient's wards again, in a form that's quick to compare.
  pub readonly ward_sets: List<BitSet>,
  pub readonly move_limit: Size,
}
  claim every id, patient in @patients { patient.guest.patient == id }
  claim @ward_sets.size == @patients.size and every id, patient in @patients {
    every ward in patient.wards { @ward_sets[id].has(ward) }
  }

  // Each ward lists all of its rooms, and no others.
  claim every r, room in @rooms {
    room.ward < @rooms_by_ward.size and @rooms_by_ward[room.ward].has(r)
  }

  claim every ward, listed in @rooms_by_ward {
    every r in listed { r < @rooms.size and @rooms[r].ward == ward }
  }

  // It lists each of them once.
  claim every listed in @rooms_by_ward {
    every at, r in listed { r == listed[0] + at }
  }

  claim every r, room in @rooms {
    if room.escalation is not none { @escalation_rooms.has(r) }
  }

  // A bed's holder has that bed and no other, and it's on a ward that can care for them.
  claim every r, room in @rooms {
    every b, bed in room.beds {
      if bed.holder is some(guest) {
        guest.patient < @patients.size
          and @patients[guest.patient].guest == guest
          and @patients[guest.patient].place == Place { room: r, bed: b }
          and @patients[guest.patient].wards.has(room.ward)
      }
    }
  }

  // Whoever was promised a bed is its one holder, so no bed is promised to two people.
  claim every patient in @patients {
    if patient.place is some(place) {
      place.room < @rooms.size
        and place.bed < @rooms[place.room].beds.size
        and @rooms[place.room].beds[place.bed].holder == patient.guest
    }
  }

  // Nobody gets into a bed without a trip.
  claim every id, patient in @patients {
    if @is_in_use_by(id) { patient.trips > 0 }
  }

  // Nobody is moved more often than the limit.
  claim every patient in @patients { patient.trips <= @move_limit + 1 }

  // No trip goes uncounted or is forgotten, and the limit stays as it was set.
  claim every method {
    @move_limit == old @move_limit
      and @patients.size == old @patients.size
      and every id in 0..@patients.size {
        has_set_off = @is_in_use_by(id) and not (old self).is_in_use_by(id)
        @patients[id].trips == (old @patients)[id].trips + if has_set_off { 1 } else { 0 }
      }
  }

  // Nobody gets from one bed to another without giving up the first.
  claim every method {
    every id in 0..@patients.size {
      if @is_in_use_by(id) and (old self).is_in_use_by(id) {
        @patients[id].place == (old @patients)[id].place
      }
    }
  }

  // What a room allows and what a patient needs never change.
  claim every method {
    @rooms.size == old @rooms.size and every r, room in @rooms {
      room.ward == (old @rooms)[r].ward
        and room.restriction == (old @rooms)[r].restriction
        and room.escalation == (old @rooms)[r].escalation
        and room.closed_periods == (old @rooms)[r].closed_periods
    }
  }

  claim every method {
    @patients.size == old @patients.size and every id, patient in @patients {
      patient.guest == (old @patients)[id].guest and patient.wards == (old @patients)[id].wards
    }
  }

  // No step gets round a room's own rules, as it could by putting a new room in its place.
  claim every method {
    every place: Place {
      if @has_bed(place) and (old self).has_bed(place) {
        room.may_become((old self).bed(place), @bed(place), (old @rooms)[place.room].is_shut())
      }
    }
  }

  // No bed is added or lost.
  claim every method {
    @rooms.size == old @rooms.size
      and every r in 0..@rooms.size { @rooms[r].beds.size == (old @rooms)[r].beds.size }
  }

  claim every method { bed_count(@rooms) == bed_count(old @rooms) }

pub spec fn Board.has_bed(self, place: Place) -> Bool {
  place.room < @rooms.size and place.bed < @rooms[place.room].beds.size
}

pub spec fn Board.is_clean(self, place: Place) -> Bool {
  @has_bed(place) and @rooms[place.room].beds[place.bed].stage is :clean
}

pub spec fn Board.is_dirty(self, place: Place) -> Bool {
  @has_bed(place) and @rooms[place.room].beds[place.bed].stage is :awaiting_cleaner | :being_cleaned
}

// Whether the bed is nobody's, and its room is open.
pub spec fn Board.is_vacancy(self, place: Place) -> Bool {
  @has_bed(place)
    and @rooms[place.room].beds[place.bed].holder is none
    and not @rooms[place.room].is_closed
    and not @rooms[place.room].is_stood_down
}

// Whether the room's ward can care for the patient, and the room would take them once `leaver` had
// given up any bed in it.
pub spec fn Board.suits(self, room: Size, patient: Size, leaver: Size) -> Bool {
  room < @rooms.size
    and patient < @patients.size
    and @patients[patient].wards.has(@rooms[room].ward)
    and @rooms[room].is_open_to(@patients[patient].guest, leaver)
}

// Whether the patient could be promised this bed, in place of any that they hold.
pub spec fn Board.could_have(self, patient: Size, place: Place) -> Bool {
  @is_vacancy(place) and @suits(place.room, patient, leaver: patient)
}

pub spec fn Board.is_escalation_room(self, room: Size) -> Bool {
  room < @rooms.size and @rooms[room].escalation is not none
}

// Where the room's ward first comes in the patient's list. Any other ward comes after those.
pub spec fn Board.ward_choice(self, patient: Size, room: Size) -> Int {
  if patient >= @patients.size or room >= @rooms.size { return 0 }
  @patients[patient].wards.find(@rooms[room].ward) else @patients[patient].wards.size
}

// Whether everyone who had a bed, or the promise of one, still has one.
pub spec fn Board.has_a_bed_for_all_in(self, before: Board) -> Bool {
  every id, patient in before.patients {
    if patient.place is not none { id < @patients.size and @patients[id].place is not none }
  }
}

spec fn Board.is_in_use_by(self, patient: Int) -> Bool {
  0 <= patient < @patients.size
    and @patients[patient].place is some(place)
    and place.room < @rooms.size
    and place.bed < @rooms[place.room].beds.size
    and @rooms[place.room].beds[place.bed].is_in_use()
}

// Whether the rooms at the positions `listed` are the planned ones, in order.
spec fn rooms_match(rooms: [Room], listed: [Size], planned: [RoomPlan]) -> Bool {
  listed.size == planned.size and every at, r in listed {
    r < rooms.size
      and rooms[r].restriction == planned[at].restriction
      and rooms[r].escalation == planned[at].escalation
      and planned[at].is_closed_in(rooms[r].closed_periods)
      and rooms[r].beds.size == planned[at].beds
  }
}

// Whether the rooms and the limit that the board holds each step to are the plan's.
pub spec fn Board.has_rooms_and_limit_of(self, plan: Plan) -> Bool {
  @move_limit == plan.move_limit
    and @rooms_by_ward.size == plan.wards.size
    and every w, ward in plan.wards { rooms_match(@rooms, @rooms_by_ward[w], ward.rooms) }
}

// Whether the patients are the plan's arrivals, each with their true need.
pub spec fn Board.has_patients_of(self, plan: Plan) -> Bool {
  @patients.size == plan.arrivals.size and every id, patient in @patients {
    need = plan.arrivals[id].need
    patient.wards == need.wards
      and patient.guest.group == need.group
      and patient.guest.is_isolated == need.is_isolated
  }
}

// Every bed starts clean and empty.
pub fn Board.new(plan: Plan) -> Board {
  claim bed_count(result.rooms) == plan.bed_count()
  claim result.has_rooms_and_limit_of(plan)
  claim every room in result.rooms { room.is_stood_down == (room.escalation is not none) }
  claim every room in result.rooms {
    not room.is_closed and every bed in room.beds { bed == Bed {} }
  }

  claim result.has_patients_of(plan)
  claim every patient in result.patients { patient.place is none and patient.trips == 0 }

  var rooms = List<Room>(), rooms_by_ward = List.filled(plan.wards.size, List<Size>())
  for at, ward in plan.wards {
    // The wards so far have all their beds.
    invariant bed_count(rooms) == plan.wards[..at].sum(done => done.bed_count())

    for position, room in ward.rooms {
      // And so do this ward's rooms so far, which are listed in the plan's order.
      invariant rooms_match(rooms, rooms_by_ward[at], ward.rooms[..position])
        and bed_count(rooms)
          == plan.wards[..at].sum(done => done.bed_count())
            + ward.rooms[..position].sum(done => done.beds)

      rooms_by_ward[at].push(rooms.size)
      rooms.push(Room.new(at, room.restriction, room.beds, room.escalation, room.closed_periods()))
    }
  }

  patients = List.filled_by(plan.arrivals.size, id => {
    need = plan.arrivals[id].need
    guest = Guest { patient: id, group: need.group, is_isolated: need.is_isolated }
    Patient { guest, wards: need.wards }
  })

  var escalation_rooms = List<Size>()
  for at, room in rooms {
    if room.escalation is not none { escalation_rooms.push(at) }
  }

  ward_sets = patients.map(patient => BitSet.of(patient.wards.map(ward => Size(ward))))
  Board { rooms, rooms_by_ward, escalation_rooms, patients, ward_sets, move_limit: plan.move_limit }
}

pub fn Board.bed(self, place: Place) -> Bed { @rooms[place.room].beds[place.bed] }

// A bed's position among all the hospital's beds.
pub fn Board.bed_number(self, place: Place) -> Size {
  @rooms[..place.room].sum(room => room.beds.size) + place.bed
}

// A room's position among its ward's rooms.
pub fn Board.room_number(self, room: Size) -> Size { room - @rooms_by_ward[@rooms[room].ward][0] }

pub fn Board.place_of(self, patient: Size) -> Place {
  @patients[patient].place else panic("this patient holds a bed")
}

pub fn Board.bed_of(self, patient: Size) -> Bed { @bed(@place_of(patient)) }

pub fn Board.has_trips_left(self, patient: Size) -> Bool { @patients[patient].trips <= @move_limit }

pub fn Board.promise(edit self, patient: Size, place: Place) {
  require @patients[patient].place is none
  require @patients[patient].wards.has(@rooms[place.room].ward)

  // The simulation never tries to make a promise that these checks or the room's would refuse.
  proved require @could_have(patient, place) and @patients[patient].place is none

  // allow(slow-guard): It looks at one room's beds, and is what keeps that room's restrictions.
  @rooms[place.room].promise(place.bed, @patients[patient].guest)
  @patients[patient].place = place
}

pub fn Board.withdraw_promise(edit self, patient: Size) {
  place = @place_of(patient)
  @rooms[place.room].withdraw_promise(place.bed)
  @patients[patient].place = none
}

// A porter sets off with the patient, to the bed that they were promised.
pub fn Board.set_off(edit self, patient: Size) {
  require @has_trips_left(patient)

  place = @place_of(patient)
  @rooms[place.room].send_for_patient(place.bed)
  @patients[patient].trips += 1
}

pub fn Board.put_in_bed(edit self, patient: Size) {
  place = @place_of(patient)
  @rooms[place.room].fill(place.bed)
}

pub fn Board.take_out_of_bed(edit self, patient: Size) {
  place = @place_of(patient)
  @rooms[place.room].vacate(place.bed)
  @patients[patient].place = none
}

pub fn Board.start_cleaning(edit self, place: Place) {
  @rooms[place.room].start_cleaning(place.bed)
}

pub fn Board.finish_cleaning(edit self, place: Place) {
  @rooms[place.room].finish_cleaning(place.bed)
}

pub fn Board.set_closed(edit self, room: Size, is_closed: Bool) {
  @rooms[room].set_closed(is_closed)
}

pub fn Board.set_stood_down(edit self, room: Size, is_stood_down: Bool) {
  @rooms[room].set_stood_down(is_stood_down)
}

pub fn Board.census(self) -> Census {
  claim result.total() == bed_count(@rooms)

  var census = Census {}
  for r, room in @rooms {
    for b, bed in room.beds {
      invariant census.total() == bed_count(@rooms[..r]) + b

      match room.state_of(bed) {
        :occupied => census.occupied += 1
        :reserved => census.reserved += 1
        :dirty => census.dirty += 1
        :closed => census.closed += 1
        :free => census.free += 1
      }
    }
  }

  census
}
