// Chooses a bed for a patient.

part proofs/placement

import ./board { Board, Place }
import ./queue { Ticket }
import ./room { Guest, Room }
import ./vacancies { Vacancies }

// A bed that a patient could have. The fields are in order of importance, and less is better.
data Offer {
  is_dirty: Bool,
  is_last_resort: Bool,
  ward_choice: Size,
  is_closing: Bool,
  waste: Int,
  place: Place,
}

Offer is Ordered

// Whether the patient would rather have `chosen` than `other`, or likes them equally: clean beds
// come first, then ordinary rooms, and then the wards in the patient's order.
spec fn is_as_good(board: Board, patient: Size, chosen: Place, other: Place) -> Bool {
  if board.is_clean(chosen) != board.is_clean(other) { return board.is_clean(chosen) }
  if board.is_escalation_room(chosen.room) != board.is_escalation_room(other.room) {
    return board.is_escalation_room(other.room)
  }

  board.ward_choice(patient, chosen.room) <= board.ward_choice(patient, other.room)
}

// The best vacancy that suits the patient, which is dirty only if no clean one suits them.
// A bed that they already hold doesn't count against them.
//
// For a transfer, `outside` is the room that's being left, and is never chosen. `closing_rooms` are
// those of better moves that were barred, by rule 15 in NOTES.md. They come last within their
// wards, to keep the patient out of a room that's about to close.
pub fn best_bed(
  board: Board,
  vacancies: Vacancies,
  patient: Size,
  outside: Size? = none,
  closing_rooms: [Size] = [],
) -> Place? {
  proved require vacancies.are_of(board)
  claim if result is some(chosen) { board.could_have(patient, chosen) and chosen.room != outside }

  // Nobody is refused a bed that suits them, anywhere in the hospital, or given a worse one.
  claim every place: Place {
    if board.could_have(patient, place) and place.room != outside {
      result is some(chosen) and is_as_good(board, patient, chosen, place)
    }
  }

  guest = board.patients[patient].guest
  var best: Offer? = none
  for ward_choice, ward in board.patients[patient].wards {
    for at, place in vacancies.by_ward[ward] {
      invariant is_best_so_far(best, board, vacancies, patient, outside, ward_choice)
      invariant does_as_well(board, patient, outside, best?.place, vacancies.by_ward[ward][..at])

      room = board.rooms[place.room]
      if place.room == outside or not room.accepts(guest, without: patient) { continue }

      is_dirty = room.beds[place.bed].stage is not :clean
      is_last_resort = room.escalation is not none
      is_closing = closing_rooms.has(place.room)
      offer = Offer {
        is_dirty,
        is_last_resort,
        ward_choice,
        is_closing,
        waste: waste(room, guest),
        place,
      }

      if best is some(earlier) and earlier < offer { continue }
      best = offer
    }
  }

  best?.place
}

pub spec fn would_take(board: Board, ticket: Ticket, place: Place, must_be_clean: Bool) -> Bool {
  board.could_have(ticket.patient, place) and (board.is_clean(place) or not must_be_clean)
}

// The earliest of these patients whom a vacancy suits, and their best bed.
pub fn first_served(
  board: Board,
  vacancies: Vacancies,
  tickets: [Ticket],
  must_be_clean: Bool,
) -> (Ticket, Place)? {
  proved require vacancies.are_of(board)
  claim if result is some((ticket, place)) {
    tickets.has(ticket) and would_take(board, ticket, place, must_be_clean)
  }

  claim every other in tickets {
    every place: Place {
      if would_take(board, other, place, must_be_clean) {
        result is some((ticket, _)) and ticket <= other
      }
    }
  }

  var first: (Ticket, Place)? = none
  for ticket in tickets {
    if first is some((earliest, _)) and earliest < ticket { continue }
    place = best_bed(board, vacancies, ticket.patient) else continue
    if board.bed(place).stage is :clean or not must_be_clean { first = (ticket, place) }
  }

  first
}

// Ranks a room by how much choice it would take from later patients. A bed that the guest already
// holds doesn't count, since they'd give it up.
fn waste(room: Room, guest: Guest) -> Int {
  // An isolated patient blocks the whole room.
  if guest.is_isolated { return room.beds.size }

  // Others fill the bays that are in use before they start another, and take single rooms last.
  if room.beds.size == 1 { return 2 }
  is_in_use = room.beds.any(bed => bed.holder is not none and not bed.is_held_by(guest.patient))
  if is_in_use { 0 } else { 1 }
}
