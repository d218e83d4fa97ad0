// Chooses a bed for a patient.

import ./board { Board, Place }
import ./room { Guest, Room }

// A bed that a patient could have. The fields are in order of importance, and less is better.
data Offer { is_dirty: Bool, ward_choice: Size, waste: Int, place: Place }

Offer is Ordered

// The best unpromised bed that suits the patient, which is dirty only if no clean one suits them.
// A bed that they already hold doesn't count against them. The room `outside` is left out.
pub fn best_bed(board: Board, patient: Size, outside: Size? = none) -> Place? {
  guest = board.patients[patient].guest
  var best: Offer? = none
  for ward_choice, ward in board.patients[patient].wards {
    for at in board.rooms_by_ward[ward] {
      if at == outside { continue }
      room = board.rooms[at]
      bed = readiest_vacancy(room) else continue
      if not room.accepts(guest, without: patient) { continue }

      is_dirty = room.beds[bed].stage is not :clean
      place = Place { room: at, bed }
      offer = Offer { is_dirty, ward_choice, waste: waste(room, guest), place }
      if best is some(earlier) and earlier < offer { continue }
      best = offer
    }
  }

  best?.place
}

// The unpromised bed in the room that's nearest to being clean.
fn readiest_vacancy(room: Room) -> Size? {
  var best: Size? = none
  for at, bed in room.beds {
    if bed.holder is not none { continue }
    if bed.stage is :clean { return at }
    if best is none or bed.stage is :being_cleaned { best = at }
  }

  best
}

// Ranks a room by how much choice it would take from later patients.
fn waste(room: Room, guest: Guest) -> Int {
  // An isolated patient blocks the whole room.
  if guest.is_isolated { return room.beds.size }

  // Others fill the bays that are in use before they start another, and take single rooms last.
  if room.beds.size == 1 { return 2 }
  if room.beds.any(bed => bed.holder is not none) { 0 } else { 1 }
}
