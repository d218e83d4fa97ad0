// Decides when an escalation room opens, and who is moved out once it has stood down.

part proofs/escalation

import ./board { Board, Place }
import ./placement
import ./queue { Ticket }
import ./room { Bed }
import ./transfer { Move, Timing }
import ./vacancies { Vacancies }

// A room that could be opened at `minute`, and the bed that the patient would get in it. The fields
// are in order of importance, and less is better.
pub data DueOpening { minute: Int, ticket: Ticket, ward_choice: Size, place: Place }

DueOpening is Ordered

// Whether the bed is clean and nobody's, and its room is stood down, out of any closure, and would
// suit the patient.
pub spec fn could_open(board: Board, patient: Size, place: Place) -> Bool {
  board.is_clean(place)
    and board.rooms[place.room].beds[place.bed].holder is none
    and board.rooms[place.room].is_stood_down
    and not board.rooms[place.room].is_closed
    and board.patients.get(patient) is some(waiter)
    and waiter.wards.has(board.rooms[place.room].ward)
    and board.rooms[place.room].is_fit_for(waiter.guest.group, waiter.guest.is_isolated, none)
}

// The minute from which the patient has waited the room's trigger.
pub spec fn triggered_at(board: Board, ticket: Ticket, room: Size) -> Int {
  ticket.arrived + (board.rooms.get(room)?.escalation?.trigger else 0)
}

// Whether the room could be opened for the patient, and this is the first minute in which it may.
pub spec fn DueOpening.opens_as_soon_as_allowed(self, board: Board, now: Int) -> Bool {
  could_open(board, @ticket.patient, @place)
    and @minute == max(triggered_at(board, @ticket, @place.room), now)
}

// Whether the opening comes before this room could be opened for this patient, or else in that
// minute and for nobody who arrived later.
pub spec fn is_no_later(
  first: DueOpening?,
  board: Board,
  ticket: Ticket,
  room: Size,
  now: Int,
) -> Bool {
  minute = max(triggered_at(board, ticket, room), now)
  first is some(opening)
    and (opening.minute < minute or (opening.minute == minute and opening.ticket <= ticket))
}

// The first room that will open for any of these patients, from `now` on, if nothing else changes.
pub fn next_opening(board: Board, waiters: [Ticket], now: Int) -> DueOpening? {
  claim if result is some(opening) {
    waiters.has(opening.ticket) and opening.opens_as_soon_as_allowed(board, now)
  }

  claim every ticket in waiters {
    every place: Place {
      if could_open(board, ticket.patient, place) {
        is_no_later(result, board, ticket, place.room, now)
      }
    }
  }

  var first: DueOpening? = none
  for turn, ticket in waiters {
    patient = board.patients[ticket.patient]
    for ward_choice, ward in patient.wards {
      for position, at in board.rooms_by_ward[ward] {
        invariant overlooks_nobody(first, board, waiters[..turn], now)
        invariant overlooks_no_ward(first, board, ticket, patient.wards[..ward_choice], now)
        invariant overlooks_no_room(
          first,
          board,
          ticket,
          board.rooms_by_ward[ward][..position],
          now,
        )

        room = board.rooms[at]
        if not room.is_stood_down or room.is_closed { continue }
        bed = room.beds.find(Bed { stage: :clean, holder: none }) else continue
        if not room.accepts_when_open(patient.guest.group, patient.guest.is_isolated) { continue }

        trigger = room.escalation?.trigger else panic("only an escalation room stands down")
        minute = max(ticket.arrived + trigger, now)
        opening = DueOpening { minute, ticket, ward_choice, place: Place { room: at, bed } }
        if first is some(earlier) and earlier < opening { continue }
        first = opening
      }
    }
  }

  first
}

// Whether the move is allowed, and is from a stood-down room to an ordinary one.
pub spec fn is_move_out(move: Move, board: Board, timing: Timing) -> Bool {
  move.is_allowed(board, timing)
    and board.rooms[move.from.room].is_stood_down
    and not board.is_escalation_room(move.to.room)
}

pub spec fn is_left_behind(board: Board, patient: Size) -> Bool {
  board.patients.get(patient)?.place is some(place)
    and board.rooms[place.room].is_stood_down
    and board.rooms[place.room].beds[place.bed].stage is :occupied
}

// The patients who are in bed in a room that has stood down.
pub fn left_behind(board: Board) -> List<Size> {
  claim every patient: Size { result.has(patient) == is_left_behind(board, patient) }

  var patients = List<Size>()
  for position, at in board.escalation_rooms {
    if not board.rooms[at].is_stood_down { continue }
    for number, bed in board.rooms[at].beds {
      invariant every patient: Size {
        patients.has(patient)
          == (is_left_behind(board, patient)
            and board.patients[patient].place is some(place)
            and (board.escalation_rooms[..position].has(place.room)
              or (place.room == at and place.bed < number)))
      }

      if bed.stage is :occupied and bed.holder is some(guest) { patients.push(guest.patient) }
    }
  }

  patients
}

// Of these patients who were left behind, the earliest who can be moved, to their best clean bed in
// an ordinary room.
pub fn first_move_out(
  board: Board,
  vacancies: Vacancies,
  tickets: [Ticket],
  timing: Timing,
) -> (Ticket, Move)? {
  proved require vacancies.are_of(board)
  proved require every ticket in tickets { is_left_behind(board, ticket.patient) }
  claim if result is some((ticket, move)) {
    tickets.has(ticket) and move.patient == ticket.patient and is_move_out(move, board, timing)
  }

  claim every other in tickets {
    every move: Move {
      if move.patient == other.patient and is_move_out(move, board, timing) {
        result is some((ticket, _)) and ticket <= other
      }
    }
  }

  var first: (Ticket, Move)? = none
  for ticket in tickets {
    if first is some((earliest, _)) and earliest < ticket { continue }
    patient = ticket.patient
    if not board.has_trips_left(patient) or not timing.has_time_to_move(patient) { continue }

    to = placement.best_bed(board, vacancies, patient) else continue
    if board.bed(to).stage is :clean and board.rooms[to.room].escalation is none {
      first = (ticket, Move { patient, from: board.place_of(patient), to })
    }
  }

  first
}
