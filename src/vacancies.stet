// A vacancy is a bed in an open room that's nobody's, whether it's clean or dirty. A busy hospital
// has few, so they're listed once and every search reads the list.

import ./board { Board, Place }
import ./room { Room }

// This is out of date as soon as the board changes.
pub type Vacancies {
  // For each ward, the vacancy that's nearest to being clean in each room that has one.
  pub readonly by_ward: List<List<Place>>,
  pub readonly is_any: Bool,
  pub readonly is_any_clean: Bool,
}

pub fn Vacancies.new(board: Board) -> Vacancies {
  var by_ward = List.filled(board.rooms_by_ward.size, List<Place>())
  var is_any = false
  var is_any_clean = false
  for at, room in board.rooms {
    bed = readiest_vacancy(room) else continue
    by_ward[room.ward].push(Place { room: at, bed })
    is_any = true
    if room.beds[bed].stage is :clean { is_any_clean = true }
  }

  Vacancies { by_ward, is_any, is_any_clean }
}

fn readiest_vacancy(room: Room) -> Size? {
  if room.is_closed { return none }
  var best: Size? = none
  for at, bed in room.beds {
    if bed.holder is not none { continue }
    if bed.stage is :clean { return at }
    if best is none or bed.stage is :being_cleaned { best = at }
  }

  best
}
