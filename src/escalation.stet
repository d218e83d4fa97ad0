// Decides when an escalation room opens, and who is moved out once it has stood down.

import ./board { Board, Place }
import ./placement
import ./queue { Ticket }
import ./room { Bed }
import ./transfer { Move, Timing }
import ./vacancies { Vacancies }

// A room that could be opened at `minute`, and the bed that the patient would get in it. The fields
// are in order of importance, and less is better.
pub data Call { minute: Int, ticket: Ticket, ward_choice: Size, place: Place }

Call is Ordered

// The first room that will open for any of these patients, from `now` on, if nothing else changes.
pub fn next_call(board: Board, waiters: [Ticket], now: Int) -> Call? {
  var first: Call? = none
  for ticket in waiters {
    patient = board.patients[ticket.patient]
    for ward_choice, ward in patient.wards {
      for at in board.rooms_by_ward[ward] {
        room = board.rooms[at]
        if not room.is_stood_down or room.is_closed { continue }
        bed = room.beds.find(Bed { stage: :clean, holder: none }) else continue
        if not room.accepts_when_open(patient.guest.group, patient.guest.is_isolated) { continue }

        trigger = room.escalation?.trigger else panic("only an escalation room stands down")
        minute = max(ticket.arrived + trigger, now)
        call = Call { minute, ticket, ward_choice, place: Place { room: at, bed } }
        if first is some(earlier) and earlier < call { continue }
        first = call
      }
    }
  }

  first
}

// The patients who are in bed in a room that has stood down.
pub fn left_behind(board: Board) -> List<Size> {
  var patients = List<Size>()
  for at in board.escalation_rooms {
    if not board.rooms[at].is_stood_down { continue }
    for bed in board.rooms[at].beds {
      if bed.stage is :occupied and bed.holder is some(guest) { patients.push(guest.patient) }
    }
  }

  patients
}

// Of these patients who were left behind, the earliest who can be moved, to their best clean bed in
// an ordinary room.
pub fn first_move_out(
  board: Board,
  vacancies: Vacancies,
  tickets: [Ticket],
  timing: Timing,
) -> Move? {
  proved require vacancies.are_of(board)

  var first: (Ticket, Move)? = none
  for ticket in tickets {
    if first is some((earliest, _)) and earliest < ticket { continue }
    patient = ticket.patient
    if not board.has_trips_left(patient) or not timing.has_time_to_move(patient) { continue }

    to = placement.best_bed(board, vacancies, patient) else continue
    if board.bed(to).stage is :clean and board.rooms[to.room].escalation is none {
      first = (ticket, Move { patient, from: board.place_of(patient), to })
    }
  }

  first.map(((_, move)) => move)
}
