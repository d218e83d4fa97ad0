// Lists the patients who could be moved now. That's the same for every waiter, so each ward's are
// listed once, when someone first needs them.

import ./board { Board, Place }
import ./clean_beds { CleanBeds }
import ./transfer { Move, Timing }
import ./vacancies { Vacancies }

// A patient who could be moved to some clean bed in another room. They're ordered by their beds.
pub data Mover { from: Place, patient: Size }

pub Mover is Ordered

// This is out of date as soon as the board changes, or time passes.
pub type Movers {
  // This is none for a ward that hasn't been looked at.
  pub readonly by_ward: List<List<Mover>?>,
  clean_beds: CleanBeds,
}

pub spec fn Mover.could_move(self, board: Board, timing: Timing) -> Bool {
  any to: Place {
    Move { patient: @patient, from: @from, to }.is_allowed(board, timing)
  }
}

// Whether each ward that has been looked at has just its true movers.
pub spec fn Movers.are_of(self, board: Board, timing: Timing) -> Bool {
  @clean_beds.are_of(board)
    and @by_ward.size == board.rooms_by_ward.size
    and every ward, listed in @by_ward {
      if listed is some(movers) {
        are_all_movers(movers, board, ward, timing) and leaves_none_out(movers, board, ward, timing)
      }
    }
}

// Whether each of these could be moved, and is on the ward.
spec fn are_all_movers(movers: [Mover], board: Board, ward: Size, timing: Timing) -> Bool {
  every mover in movers {
    mover.could_move(board, timing) and board.rooms.get(mover.from.room)?.ward == ward
  }
}

// Whether these include each patient on the ward who could be moved.
spec fn leaves_none_out(movers: [Mover], board: Board, ward: Size, timing: Timing) -> Bool {
  every move: Move {
    if move.is_allowed(board, timing) and board.rooms[move.from.room].ward == ward {
      movers.has(Mover { from: move.from, patient: move.patient })
    }
  }
}

// Whether they include each who could be moved from one of the room's first `beds` beds.
spec fn has_all_from(movers: [Mover], board: Board, room: Size, beds: Int, timing: Timing) -> Bool {
  every move: Move {
    if move.from.room == room and move.from.bed < beds and move.is_allowed(board, timing) {
      movers.has(Mover { from: move.from, patient: move.patient })
    }
  }
}

pub fn Movers.new(board: Board, vacancies: Vacancies) -> Movers {
  proved require vacancies.are_of(board)

  Movers {
    by_ward: List.filled(board.rooms_by_ward.size, none),
    clean_beds: CleanBeds.new(board, vacancies),
  }
}

// Lists the movers on each of these wards, unless that's been done.
pub fn Movers.look_at(edit self, wards: [Int], board: Board, timing: Timing) {
  proved require @are_of(board, timing)
  claim @are_of(board, timing)

  for ward in wards {
    if @by_ward[ward] is none { @by_ward[ward] = movers_on(ward, board, @clean_beds, timing) }
  }
}

fn movers_on(ward: Size, board: Board, clean_beds: CleanBeds, timing: Timing) -> List<Mover> {
  proved require clean_beds.are_of(board)
  claim are_all_movers(result, board, ward, timing) and leaves_none_out(result, board, ward, timing)

  var movers = List<Mover>()
  for position, room in board.rooms_by_ward[ward] {
    invariant are_all_movers(movers, board, ward, timing)

    for at, bed in board.rooms[room].beds {
      invariant every r in board.rooms_by_ward[ward][..position] {
        has_all_from(movers, board, r, board.rooms[r].beds.size, timing)
      }

      invariant has_all_from(movers, board, room, at, timing)

      patient = bed.holder?.patient else continue
      if bed.stage is not :occupied or not board.has_trips_left(patient) { continue }
      to = clean_beds.any_for(board, patient, outside: room) else continue
      if timing.has_time_to_move(patient) {
        prove Move { patient, from: Place { room, bed: at }, to }.is_allowed(board, timing)
        movers.push(Mover { from: Place { room, bed: at }, patient })
      }
    }
  }

  movers
}
