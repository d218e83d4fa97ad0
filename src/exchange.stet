// Finds two patients who should exchange promises, so that like patients get clean beds in order of
// arrival.

import ./board { Board }
import ./lines { Want }
import ./queue { Ticket }

// Whether the two have the same group and need of isolation, and were promised beds on the same
// ward, of which only the later arrival's is clean.
pub spec fn is_due(board: Board, earlier: Ticket, later: Ticket) -> Bool {
  earlier < later
    and board.patients.get(earlier.patient) is some(first)
    and board.patients.get(later.patient) is some(second)
    and first.guest.group == second.guest.group
    and first.guest.is_isolated == second.guest.is_isolated
    and first.place is some(dirty)
    and second.place is some(clean)
    and board.is_dirty(dirty)
    and board.is_clean(clean)
    and board.rooms[dirty.room].ward == board.rooms[clean.room].ward
}

// The earliest of these patients who can exchange, and the latest with whom they can.
pub fn find(board: Board, promised: [Ticket]) -> (Ticket, Ticket)? {
  proved require promised.is_sorted()
  claim if result is some((earlier, later)) {
    promised.has(earlier) and promised.has(later) and is_due(board, earlier, later)
  }

  claim every first in promised {
    every second in promised {
      if is_due(board, first, second) {
        result is some((earlier, later))
          and earlier <= first
          and if earlier == first { second <= later }
      }
    }
  }

  // If porters are short, most of the clean beds are ahead of any dirty one, and can be skipped.
  start = try promised.find_where(ticket => board.bed_of(ticket.patient).is_dirty())
  var last_with_clean_bed = Map<Want, Ticket>()
  for at in start..promised.size {
    invariant every want, last in last_with_clean_bed {
      promised[..at].has(last) and clean_bed_for(board, last) == want
    }

    invariant every i in start..at {
      if clean_bed_for(board, promised[i]) is some(want) {
        last_with_clean_bed.get(want) is some(last) and promised[i] <= last
      }
    }

    ticket = promised[at]
    if board.bed_of(ticket.patient).stage is :clean {
      last_with_clean_bed[want_met(board, ticket)] = ticket
    }
  }

  prove every first in promised {
    every second in promised {
      if is_due(board, first, second) {
        clean_bed_for(board, second) is some(want)
          and last_with_clean_bed.get(want) is some(last)
          and second <= last
      }
    }
  }

  if last_with_clean_bed.is_empty() { return none }
  for at, earlier in promised {
    invariant every i in 0..at {
      every second in promised { not is_due(board, promised[i], second) }
    }

    if not board.bed_of(earlier.patient).is_dirty() { continue }
    later = last_with_clean_bed.get(want_met(board, earlier)) else continue
    if earlier < later { return (earlier, later) }
  }

  none
}

// The patient's group and need of isolation, with the ward where they were promised a bed.
fn want_met(board: Board, ticket: Ticket) -> Want {
  guest = board.patients[ticket.patient].guest
  ward = board.rooms[board.place_of(ticket.patient).room].ward
  Want { ward, group: guest.group, is_isolated: guest.is_isolated }
}

// That want, if the bed is clean.
spec fn clean_bed_for(board: Board, ticket: Ticket) -> Want? {
  patient = try board.patients.get(ticket.patient)
  place = try patient.place
  if not board.is_clean(place) { return none }
  Want {
    ward: board.rooms[place.room].ward,
    group: patient.guest.group,
    is_isolated: patient.guest.is_isolated,
  }
}
