// Puts patients in the beds that the plan starts them in.

import ./board { Board, Place }
import ./plan { Plan }

// The board before anything happens, so no room has closed yet. Each patient goes through the usual
// steps at once, which holds them to the board's rules, and makes their next trip their first move.
pub fn board_at_start(plan: Plan) -> Board {
  var bed_board = Board.new(plan)
  for patient, arrival in plan.arrivals {
    start = arrival.starting_bed else continue
    place = Place { room: bed_board.rooms_by_ward[start.ward][start.room], bed: start.bed }
    bed_board.promise(patient, place)
    bed_board.set_off(patient)
    bed_board.put_in_bed(patient)
  }

  bed_board
}
