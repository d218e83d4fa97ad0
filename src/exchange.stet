// Finds two patients who should exchange promises, so that like patients get clean beds in order of
// arrival.

import ./board { Board }
import ./lines { Want }
import ./queue { Ticket }

// Whether the two have the same group and need of isolation, and were promised beds on the same
// ward, of which only the later arrival's is clean.
pub spec fn is_due(board: Board, earlier: Ticket, later: Ticket) -> Bool {
  earlier < later
    and board.patients.get(earlier.patient) is some(first)
    and board.patients.get(later.patient) is some(second)
    and first.guest.group == second.guest.group
    and first.guest.is_isolated == second.guest.is_isolated
    and first.place is some(dirty)
    and second.place is some(clean)
    and board.is_dirty(dirty)
    and board.is_clean(clean)
    and board.rooms[dirty.room].ward == board.rooms[clean.room].ward
}

// The earliest of these patients who can exchange, and the latest with whom they can.
pub fn find(board: Board, promised: [Ticket]) -> (Ticket, Ticket)? {
  proved require promised.is_sorted()
  claim if result is some((earlier, later)) {
    promised.has(earlier) and promised.has(later) and is_due(board, earlier, later)
  }

  claim every first in promised {
    every second in promised {
      if is_due(board, first, second) {
        result is some((earlier, later))
          and earlier <= first
          and if earlier == first { second <= later }
      }
    }
  }

  var last_with_clean_bed = Map<Want, Ticket>()
  for ticket in promised {
    if board.bed_of(ticket.patient).stage is :clean {
      last_with_clean_bed[want_met(board, ticket)] = ticket
    }
  }

  if last_with_clean_bed.is_empty() { return none }
  for earlier in promised {
    if not board.bed_of(earlier.patient).is_dirty() { continue }
    later = last_with_clean_bed.get(want_met(board, earlier)) else continue
    if earlier < later { return (earlier, later) }
  }

  none
}

// The patient's group and need of isolation, with the ward where they were promised a bed.
fn want_met(board: Board, ticket: Ticket) -> Want {
  guest = board.patients[ticket.patient].guest
  ward = board.rooms[board.place_of(ticket.patient).room].ward
  Want { ward, group: guest.group, is_isolated: guest.is_isolated }
}
