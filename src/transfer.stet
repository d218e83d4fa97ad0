// Finds one move that would free a place for a patient whom no vacancy suits.

import ./board { Board, Place }
import ./placement
import ./vacancies { Vacancies }

pub data Move { patient: Size, from: Place, to: Place }

// The fields are in order of importance, and less is better.
data Rank { needs_cleaning: Bool, ward_choice: Size, trips: Size, from: Place }

Rank is Ordered

// Finds the first waiter whom one move would help, and the best such move. It takes a patient for
// whom `may_move` is true to a clean bed, and the room that they leave then accepts the waiter.
pub fn find(
  board: Board,
  vacancies: Vacancies,
  waiters: [Size],
  may_move: fn(Size) -> Bool,
) -> (Size, Move)? {
  if not vacancies.is_any_clean { return none }

  // The moves out of a ward are the same for every waiter, so they're worked out once.
  var moves_by_ward = List<List<Move>?>.filled(board.rooms_by_ward.size, none)
  for waiter in waiters {
    var best: (Rank, Move)? = none
    for ward_choice, ward in board.patients[waiter].wards {
      if moves_by_ward[ward] is none {
        moves_by_ward[ward] = moves_from(board, vacancies, ward, may_move)
      }

      moves = moves_by_ward[ward] else panic("they were just worked out")
      for move in moves {
        room = board.rooms[move.from.room]
        if not room.accepts(board.patients[waiter].guest, without: move.patient) { continue }

        needs_cleaning = not room.beds.any(bed => room.state_of(bed) is :free)
        trips = board.patients[move.patient].trips
        rank = Rank { needs_cleaning, ward_choice, trips, from: move.from }
        if best is some((earlier, _)) and earlier < rank { continue }
        best = (rank, move)
      }
    }

    if best is some((_, move)) { return (waiter, move) }
  }

  none
}

// The best move for each of a ward's patients who could go to a clean bed in another room.
fn moves_from(
  board: Board,
  vacancies: Vacancies,
  ward: Size,
  may_move: fn(Size) -> Bool,
) -> List<Move> {
  var moves = List<Move>()
  for room in board.rooms_by_ward[ward] {
    for at, bed in board.rooms[room].beds {
      patient = bed.holder?.patient else continue
      if bed.stage is not :occupied or not board.has_trips_left(patient) { continue }
      to = placement.best_bed(board, vacancies, patient, outside: room) else continue
      if board.bed(to).stage is :clean and may_move(patient) {
        moves.push(Move { patient, from: Place { room, bed: at }, to })
      }
    }
  }

  moves
}
