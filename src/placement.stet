// Chooses a bed for a patient.

import ./board { Board, Place }
import ./room { Guest, Room }
import ./vacancies { Vacancies }

// A bed that a patient could have. The fields are in order of importance, and less is better.
data Offer { is_dirty: Bool, ward_choice: Size, waste: Int, place: Place }

Offer is Ordered

spec fn suits(board: Board, patient: Size, place: Place, outside: Size?) -> Bool {
  patient < board.patients.size
    and place.room < board.rooms.size
    and place.room != outside
    and board.rooms[place.room].accepts(board.patients[patient].guest, without: patient)
}

spec fn is_clean(board: Board, place: Place) -> Bool {
  place.room < board.rooms.size
    and place.bed < board.rooms[place.room].beds.size
    and board.bed(place).stage is :clean
}

spec fn does_as_well(
  board: Board,
  patient: Size,
  outside: Size?,
  choice: Place?,
  places: [Place],
) -> Bool {
  every place in places {
    if suits(board, patient, place, outside) {
      choice is some(chosen) and (is_clean(board, chosen) or not is_clean(board, place))
    }
  }
}

// The best vacancy that suits the patient, which is dirty only if no clean one suits them.
// A bed that they already hold doesn't count against them. The room `outside` is left out.
pub fn best_bed(
  board: Board,
  vacancies: Vacancies,
  patient: Size,
  outside: Size? = none,
) -> Place? {
  claim if result is some(chosen) { suits(board, patient, chosen, outside) }

  // Nobody is refused a vacancy that suits them, or given a dirty bed in place of a clean one.
  claim every ward in board.patients[patient].wards {
    0 <= ward < vacancies.by_ward.size
      and does_as_well(board, patient, outside, result, vacancies.by_ward[ward])
  }

  guest = board.patients[patient].guest
  var best: Offer? = none
  for ward_choice, ward in board.patients[patient].wards {
    invariant if best is some(offer) {
      suits(board, patient, offer.place, outside) and offer.is_dirty != is_clean(board, offer.place)
    }

    for at, place in vacancies.by_ward[ward] {
      invariant every done in board.patients[patient].wards[..ward_choice] {
        0 <= done < vacancies.by_ward.size
          and does_as_well(board, patient, outside, best?.place, vacancies.by_ward[done])
      }

      invariant does_as_well(board, patient, outside, best?.place, vacancies.by_ward[ward][..at])

      room = board.rooms[place.room]
      if place.room == outside or not room.accepts(guest, without: patient) { continue }

      is_dirty = room.beds[place.bed].stage is not :clean
      offer = Offer { is_dirty, ward_choice, waste: waste(room, guest), place }
      if best is some(earlier) and earlier < offer { continue }
      best = offer
    }
  }

  best?.place
}

// Ranks a room by how much choice it would take from later patients. A bed that the guest already
// holds doesn't count, since they'd give it up.
fn waste(room: Room, guest: Guest) -> Int {
  // An isolated patient blocks the whole room.
  if guest.is_isolated { return room.beds.size }

  // Others fill the bays that are in use before they start another, and take single rooms last.
  if room.beds.size == 1 { return 2 }
  is_in_use = room.beds.any(bed => bed.holder is not none and not bed.is_held_by(guest.patient))
  if is_in_use { 0 } else { 1 }
}
