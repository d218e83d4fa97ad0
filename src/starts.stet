// Checks the beds that the plan starts patients in, and puts them there.

import ./board { Board, Place }
import ./plan { Arrival, Plan, StartingBed }

// An arrival, by their position in the plan, who can't start in the bed that they name.
pub data BadStart { arrival: Size, reason: Text }

// Fails with the first arrival who can't start in their bed.
pub fn validate(plan: Plan) fails BadStart {
  // Who has started in each ward's room so far.
  var by_room = Map<(Int, Int), List<Size>>()
  for patient, arrival in plan.arrivals {
    start = arrival.starting_bed else continue
    edit roommates = by_room.get_or_insert((start.ward, start.room), [])
    if objection(plan, arrival, start, roommates) is some(why) {
      bed = "bed {start.bed} of wards[{start.ward}].rooms[{start.room}]"
      fail BadStart { arrival: patient, reason: "arrivals[{patient}] can't start in {bed}: {why}" }
    }

    roommates.push(patient)
  }
}

// Why the arrival can't start in this bed, once the roommates have started in theirs.
fn objection(plan: Plan, arrival: Arrival, start: StartingBed, roommates: [Size]) -> Text? {
  if arrival.minute != 0 { return "their minute is {arrival.minute}, and has to be 0" }

  ward = plan.wards.get(start.ward) else return "there's no such ward"
  room = ward.rooms.get(start.room) else return "there's no such room"
  if not 0 <= start.bed < room.beds { return "there's no such bed" }
  if room.escalation is not none { return "it's in an escalation room" }

  for id in roommates {
    if plan.arrivals[id].starting_bed == start { return "arrivals[{id}] starts in the same bed" }
  }

  need = arrival.need
  if not need.wards.has(start.ward) { return "that isn't one of their wards" }
  if room.restriction is :only(kept_for) and kept_for != need.group {
    return "the room is kept for group {kept_for}, and they're in group {need.group}"
  }

  for id in roommates {
    other = plan.arrivals[id].need
    if need.is_isolated or other.is_isolated {
      return "arrivals[{id}] starts in the same room, and one of them needs isolation"
    }

    if need.group != other.group and room.restriction is not :mixed {
      return "arrivals[{id}] starts in the same room, which takes one group at a time"
    }
  }

  none
}

// The board before anything happens, so no room has closed yet. Each patient goes through the usual
// steps at once, which holds them to the board's rules, and makes their next trip their first move.
pub fn board_at_start(plan: Plan) -> Board {
  var bed_board = Board.new(plan)
  for patient, arrival in plan.arrivals {
    start = arrival.starting_bed else continue
    place = Place { room: bed_board.rooms_by_ward[start.ward][start.room], bed: start.bed }

    // allow(slow-guard): It looks at one patient's wards, and is what keeps them off any other.
    bed_board.promise(patient, place)
    bed_board.set_off(patient)
    bed_board.put_in_bed(patient)
  }

  bed_board
}
