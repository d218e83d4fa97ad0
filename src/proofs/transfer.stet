// What the search for a move knows partway through.

part of transfer

// Whether each of these moves is allowed, and is out of the ward.
spec fn are_all_allowed(moves: [Move], board: Board, ward: Size, timing: Timing) -> Bool {
  every move in moves {
    move.is_allowed(board, timing) and board.rooms[move.from.room].ward == ward
  }
}

// Whether there's a move for each patient who could leave one of the room's first `beds` beds.
spec fn has_moves_from(moves: [Move], board: Board, room: Size, beds: Int, timing: Timing) -> Bool {
  every other: Move {
    if other.from.room == room and other.from.bed < beds and other.is_allowed(board, timing) {
      any move in moves { move.patient == other.patient }
    }
  }
}

// Whether there's a move for each patient on the ward who could leave their bed.
spec fn leaves_none_out(moves: [Move], board: Board, ward: Size, timing: Timing) -> Bool {
  every other: Move {
    if other.is_allowed(board, timing) and board.rooms[other.from.room].ward == ward {
      any move in moves { move.patient == other.patient }
    }
  }
}

spec fn is_cache_right(moves_by_ward: [List<Move>?], board: Board, timing: Timing) -> Bool {
  moves_by_ward.size == board.rooms_by_ward.size and every ward, known in moves_by_ward {
    if known is some(moves) {
      are_all_allowed(moves, board, ward, timing) and leaves_none_out(moves, board, ward, timing)
    }
  }
}

spec fn is_beyond_help(board: Board, waiter: Size, timing: Timing) -> Bool {
  every move: Move { not move.helps(board, timing, waiter) }
}

spec fn does_as_well(best: (Rank, Move)?, other: Move, board: Board, waiter: Size) -> Bool {
  best is some((_, move)) and move.is_as_good_as(other, board, waiter)
}

// Whether `best` helps the waiter, has its true rank, and isn't beaten on their first `wards`
// wards.
spec fn is_best_so_far(
  best: (Rank, Move)?,
  board: Board,
  waiter: Size,
  wards: Int,
  timing: Timing,
) -> Bool {
  (if best is some((rank, move)) {
    move.helps(board, timing, waiter)
      and rank.needs_cleaning != has_free_bed(board, move.from.room)
      and rank.ward_choice == board.ward_choice(waiter, move.from.room)
      and rank.trips == board.patients[move.patient].trips
  })
    and every other: Move {
      if other.helps(board, timing, waiter) and board.ward_choice(waiter, other.from.room) < wards {
        does_as_well(best, other, board, waiter)
      }
    }
}
