// Decides when an escalation room opens, and for whom.

import ./board { Board, Place }
import ./queue { Ticket }
import ./room { Bed }

// A room that could be opened at `minute`, and the bed that the patient would get in it. The fields
// are in order of importance, and less is better.
pub data Call { minute: Int, ticket: Ticket, ward_choice: Size, place: Place }

Call is Ordered

// The first room that will open for any of these patients, from `now` on, if nothing else changes.
pub fn next_call(board: Board, waiters: [Ticket], now: Int) -> Call? {
  var first: Call? = none
  for ticket in waiters {
    patient = board.patients[ticket.patient]
    for ward_choice, ward in patient.wards {
      for at in board.rooms_by_ward[ward] {
        room = board.rooms[at]
        if not room.is_stood_down or room.is_closed { continue }
        bed = room.beds.find(Bed { stage: :clean, holder: none }) else continue
        if not room.accepts_when_open(patient.guest.group, patient.guest.is_isolated) { continue }

        trigger = room.escalation?.trigger else panic("only an escalation room stands down")
        minute = max(ticket.arrived + trigger, now)
        call = Call { minute, ticket, ward_choice, place: Place { room: at, bed } }
        if first is some(earlier) and earlier < call { continue }
        first = call
      }
    }
  }

  first
}
