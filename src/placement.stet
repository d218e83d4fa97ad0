// Chooses a bed for a patient.

import ./board { Board, Place }
import ./room { Guest, Room }
import ./vacancies { Vacancies }

// A bed that a patient could have. The fields are in order of importance, and less is better.
data Offer { is_dirty: Bool, ward_choice: Size, waste: Int, place: Place }

Offer is Ordered

// The best vacancy that suits the patient, which is dirty only if no clean one suits them.
// A bed that they already hold doesn't count against them. The room `outside` is left out.
pub fn best_bed(
  board: Board,
  vacancies: Vacancies,
  patient: Size,
  outside: Size? = none,
) -> Place? {
  guest = board.patients[patient].guest
  var best: Offer? = none
  for ward_choice, ward in board.patients[patient].wards {
    for place in vacancies.by_ward[ward] {
      room = board.rooms[place.room]
      if place.room == outside or not room.accepts(guest, without: patient) { continue }

      is_dirty = room.beds[place.bed].stage is not :clean
      offer = Offer { is_dirty, ward_choice, waste: waste(room, guest), place }
      if best is some(earlier) and earlier < offer { continue }
      best = offer
    }
  }

  best?.place
}

// Ranks a room by how much choice it would take from later patients.
fn waste(room: Room, guest: Guest) -> Int {
  // An isolated patient blocks the whole room.
  if guest.is_isolated { return room.beds.size }

  // Others fill the bays that are in use before they start another, and take single rooms last.
  if room.beds.size == 1 { return 2 }
  if room.beds.any(bed => bed.holder is not none) { 0 } else { 1 }
}
