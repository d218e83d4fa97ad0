// Finds one move that would free a place for a patient whom no vacancy suits.

import ./board { Board, Place }
import ./placement

pub data Move { patient: Size, from: Place, to: Place }

// The fields are in order of importance, and less is better.
data Rank { needs_cleaning: Bool, ward_choice: Size, trips: Size, from: Place }

Rank is Ordered

// The best move of one patient to a clean bed, after which the room that they left would take the
// waiting one. Only a patient for whom `may_move` is true is moved.
pub fn best_move(board: Board, waiter: Size, may_move: fn(Size) -> Bool) -> Move? {
  guest = board.patients[waiter].guest
  var best: (Rank, Move)? = none
  for ward_choice, ward in board.patients[waiter].wards {
    for at in board.rooms_by_ward[ward] {
      room = board.rooms[at]
      for position, bed in room.beds {
        mover = bed.holder?.patient else continue
        if bed.stage is not :occupied or not room.accepts(guest, without: mover) { continue }
        if not board.has_trips_left(mover) or not may_move(mover) { continue }
        to = placement.best_bed(board, mover, outside: at) else continue
        if board.bed(to).stage is not :clean { continue }

        from = Place { room: at, bed: position }
        needs_cleaning = not room.beds.any(other => room.state_of(other) is :free)
        rank = Rank { needs_cleaning, ward_choice, trips: board.patients[mover].trips, from }
        if best is some((earlier, _)) and earlier < rank { continue }
        best = (rank, Move { patient: mover, from, to })
      }
    }
  }

  best.map(((_, move)) => move)
}
