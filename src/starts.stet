// Checks the beds that the plan starts patients in, and puts them there.

import ./board { Board, Place }
import ./plan { Arrival, Plan, RoomPlan, StartingBed }

// An arrival, by their position in the plan, who can't start in the bed that they name.
pub data BadStart { arrival: Size, reason: Text }

spec fn room_of(plan: Plan, start: StartingBed) -> RoomPlan? {
  (try plan.wards.get(start.ward)).rooms.get(start.room)
}

// Whether the arrival could start in this bed, if nobody else started in any.
spec fn may_start_alone(plan: Plan, arrival: Arrival, start: StartingBed) -> Bool {
  arrival.minute == 0
    and arrival.need.wards.has(start.ward)
    and room_of(plan, start) is some(room)
    and 0 <= start.bed < room.beds
    and room.escalation is none
    and if room.restriction is :only(group) { arrival.need.group == group }
}

// Whether the two could both start in their beds. In one room, they need a bed each, neither may
// be isolated, and groups share only if it's mixed.
spec fn may_both_start(plan: Plan, one: Arrival, other: Arrival) -> Bool {
  if one.starting_bed is some(a)
      and other.starting_bed is some(b)
      and a.ward == b.ward
      and a.room == b.room {
    a.bed != b.bed
      and not one.need.is_isolated
      and not other.need.is_isolated
      and (one.need.group == other.need.group or room_of(plan, a)?.restriction == :mixed)
  }
}

// Whether the patient names no bed, or can start in it beside all who come before them in the plan.
pub spec fn is_valid(plan: Plan, patient: Int) -> Bool {
  if plan.arrivals.get(patient) is some(arrival) and arrival.starting_bed is some(start) {
    may_start_alone(plan, arrival, start)
      and every earlier in 0..patient { may_both_start(plan, arrival, plan.arrivals[earlier]) }
  }
}

// Whether that's so of the plan's first `count` arrivals.
pub spec fn are_valid(plan: Plan, count: Int) -> Bool {
  every patient in 0..count { is_valid(plan, patient) }
}

spec fn starts_in_room(plan: Plan, patient: Int, ward: Int, room: Int) -> Bool {
  plan.arrivals.get(patient)?.starting_bed is some(start)
    and start.ward == ward
    and start.room == room
}

// Fails with the first arrival who can't start in their bed.
pub fn validate(plan: Plan) fails BadStart {
  claim succeeds == are_valid(plan, plan.arrivals.size)
  claim if fails BadStart { arrival, .. } {
    are_valid(plan, arrival) and not is_valid(plan, arrival)
  }

  // Who has started in each ward's room so far.
  var by_room = Map<(Int, Int), List<Size>>()
  for patient, arrival in plan.arrivals {
    invariant are_valid(plan, patient)
    invariant every room: (Int, Int) {
      every id: Size {
        (by_room.get(room) is some(listed) and listed.has(id))
          == (id < patient and starts_in_room(plan, id, room.0, room.1))
      }
    }

    start = arrival.starting_bed else continue
    edit roommates = by_room.get_or_insert((start.ward, start.room), [])
    if objection(plan, arrival, start, roommates) is some(why) {
      bed = "bed {start.bed} of wards[{start.ward}].rooms[{start.room}]"
      fail BadStart { arrival: patient, reason: "arrivals[{patient}] can't start in {bed}: {why}" }
    }

    roommates.push(patient)
  }
}

// Why the arrival can't start in this bed, once the roommates have started in theirs.
fn objection(plan: Plan, arrival: Arrival, start: StartingBed, roommates: [Size]) -> Text? {
  proved require arrival.starting_bed == start
  proved require every id in roommates { starts_in_room(plan, id, start.ward, start.room) }
  claim (result is none)
    == (may_start_alone(plan, arrival, start)
      and every id in roommates { may_both_start(plan, arrival, plan.arrivals[id]) })

  if arrival.minute != 0 { return "their minute is {arrival.minute}, and has to be 0" }

  ward = plan.wards.get(start.ward) else return "there's no such ward"
  room = ward.rooms.get(start.room) else return "there's no such room"
  if not 0 <= start.bed < room.beds { return "there's no such bed" }
  if room.escalation is not none { return "it's in an escalation room" }

  for id in roommates {
    if plan.arrivals[id].starting_bed == start { return "arrivals[{id}] starts in the same bed" }
  }

  need = arrival.need
  if not need.wards.has(start.ward) { return "that isn't one of their wards" }
  if room.restriction is :only(kept_for) and kept_for != need.group {
    return "the room is kept for group {kept_for}, and they're in group {need.group}"
  }

  for id in roommates {
    other = plan.arrivals[id].need
    if need.is_isolated or other.is_isolated {
      return "arrivals[{id}] starts in the same room, and one of them needs isolation"
    }

    if need.group != other.group and room.restriction is not :mixed {
      return "arrivals[{id}] starts in the same room, which takes one group at a time"
    }
  }

  none
}

// Whether the patient is in the bed that the plan numbers this way, and has all their moves.
pub spec fn is_in_bed(bed_board: Board, patient: Size, start: StartingBed) -> Bool {
  bed_board.patients.get(patient) is some(starter)
    and starter.trips == 1
    and starter.place is some(place)
    and bed_board.rooms_by_ward.get(start.ward) is some(listed)
    and listed.get(start.room) == place.room
    and place.bed == start.bed
    and bed_board.rooms[place.room].beds[place.bed].stage is :occupied
}

// Whether the first `count` arrivals are in any bed that they name, and nobody else has one.
pub spec fn are_in_beds(bed_board: Board, plan: Plan, count: Int) -> Bool {
  every id, patient in bed_board.patients {
    if id < count and plan.arrivals.get(id)?.starting_bed is some(start) {
      is_in_bed(bed_board, id, start)
    } else {
      patient.place is none and patient.trips == 0
    }
  }
}

// Whether the board has the plan's rooms and patients, and no room has closed or opened yet.
spec fn is_set_up_for(bed_board: Board, plan: Plan) -> Bool {
  bed_board.has_rooms_and_limit_of(plan)
    and board.bed_count(bed_board.rooms) == plan.bed_count()
    and bed_board.has_patients_of(plan)
    and every room in bed_board.rooms {
      not room.is_closed and room.is_stood_down == (room.escalation is not none)
    }
}

// The board before anything happens, so a closure keeps nobody out.
pub fn board_at_start(plan: Plan) -> Board {
  proved require are_valid(plan, plan.arrivals.size)
  claim is_set_up_for(result, plan) and are_in_beds(result, plan, plan.arrivals.size)

  var bed_board = Board.new(plan)
  for patient, arrival in plan.arrivals {
    invariant is_set_up_for(bed_board, plan)
    invariant are_in_beds(bed_board, plan, patient)

    start = arrival.starting_bed else continue
    place = Place { room: bed_board.rooms_by_ward[start.ward][start.room], bed: start.bed }
    prove is_valid(plan, patient)
    prove every bed in bed_board.rooms[place.room].beds {
      if bed.holder is some(guest) {
        guest.patient < patient and starts_in_room(plan, guest.patient, start.ward, start.room)
      }
    }

    put_straight_in(edit bed_board, patient, place)
  }

  bed_board
}

// The patient takes the usual steps all at once. That holds them to the board's rules, and makes
// their next trip their first move.
fn put_straight_in(edit bed_board: Board, patient: Size, place: Place) {
  proved require bed_board.could_have(patient, place) and bed_board.patients[patient].place is none
  claim bed_board.patients[patient].place == place
    and bed_board.patients[patient].trips == (old bed_board).patients[patient].trips + 1
    and bed_board.bed(place).stage is :occupied

  // Nothing else changes.
  claim every id, other in bed_board.patients {
    id == patient or other == (old bed_board).patients[id]
  }

  claim every other: Place {
    if other != place and bed_board.has_bed(other) {
      bed_board.bed(other) == (old bed_board).bed(other)
    }
  }

  // allow(slow-guard): It looks at one patient's wards, and is what keeps them off any other.
  bed_board.promise(patient, place)
  bed_board.set_off(patient)
  bed_board.put_in_bed(patient)
}
