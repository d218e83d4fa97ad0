// What the search for a move knows partway through.

part of transfer

spec fn is_beyond_help(board: Board, waiter: Size, timing: Timing) -> Bool {
  every move: Move { not move.helps(board, timing, waiter) }
}

// Whether each could be moved, would free a place for the waiter, and is ranked no better than
// they should be.
spec fn all_free_a_place(
  candidates: [Candidate],
  board: Board,
  waiter: Size,
  timing: Timing,
) -> Bool {
  every candidate in candidates {
    mover = candidate.mover
    mover.could_move(board, timing)
      and board.suits(mover.from.room, waiter, leaver: mover.patient)
      and (board.patients[waiter].place is none or has_free_bed(board, mover.from.room))
      and candidate.needs_cleaning != has_free_bed(board, mover.from.room)
      and candidate.ward_choice >= board.ward_choice(waiter, mover.from.room)
      and board.patients.get(mover.patient)?.trips == candidate.trips
  }
}

// Whether the move's patient is a candidate, with their true rank.
spec fn has_candidate(candidates: [Candidate], move: Move, board: Board, waiter: Size) -> Bool {
  any candidate in candidates {
    candidate.mover == Mover { from: move.from, patient: move.patient }
      and candidate.ward_choice == board.ward_choice(waiter, move.from.room)
  }
}
