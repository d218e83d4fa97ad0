// A vacancy is a bed in an open room that's nobody's, whether it's clean or dirty. A busy hospital
// has few, so they're listed once and every search reads the list.

import ./board { Board, Place }
import ./room { Room }

// This is out of date as soon as the board changes.
pub type Vacancies {
  // For each ward, a vacancy in each room that has one. It's clean if any is, or else being cleaned
  // if any is, but it may not be the first that will be ready.
  pub readonly by_ward: List<List<Place>>,
  pub readonly is_any: Bool,
  pub readonly is_any_clean: Bool,
}

// Whether these are the board's vacancies as they are now, with no room left out.
pub spec fn Vacancies.are_of(self, board: Board) -> Bool {
  @by_ward.size == board.rooms_by_ward.size
    and are_all_vacancies(@by_ward, board)
    and every place: Place {
      if board.is_vacancy(place) { has_one_as_good(@by_ward, board, place) }
    }
    and @is_any == any place: Place { board.is_vacancy(place) }
    and @is_any_clean == any place: Place { board.is_vacancy(place) and board.is_clean(place) }
}

spec fn are_all_vacancies(by_ward: [List<Place>], board: Board) -> Bool {
  every ward, places in by_ward {
    every place in places {
      board.is_vacancy(place) and board.rooms[place.room].ward == ward
    }
  }
}

// Whether a bed in this one's room is listed, and is clean if this one is.
spec fn has_one_as_good(by_ward: [List<Place>], board: Board, place: Place) -> Bool {
  place.room < board.rooms.size
    and board.rooms[place.room].ward < by_ward.size
    and any listed in by_ward[board.rooms[place.room].ward] {
      listed.room == place.room and (board.is_clean(listed) or not board.is_clean(place))
    }
}

pub fn Vacancies.new(board: Board) -> Vacancies {
  claim result.are_of(board)

  var by_ward = List.filled(board.rooms_by_ward.size, List<Place>())
  var is_any = false
  var is_any_clean = false
  for at, room in board.rooms {
    bed = readiest_vacancy(room) else continue
    by_ward[room.ward].push(Place { room: at, bed })
    is_any = true
    if room.beds[bed].stage is :clean { is_any_clean = true }
  }

  Vacancies { by_ward, is_any, is_any_clean }
}

fn readiest_vacancy(room: Room) -> Size? {
  claim if result is some(at) {
    not room.is_shut() and at < room.beds.size and room.beds[at].holder is none
  }

  claim every bed in room.beds {
    if bed.holder is none and not room.is_shut() {
      result is some(at) and (room.beds[at].stage is :clean or bed.stage is not :clean)
    }
  }

  if room.is_shut() { return none }
  var best: Size? = none
  for at, bed in room.beds {
    if bed.holder is not none { continue }
    if bed.stage is :clean { return at }
    if best is none or bed.stage is :being_cleaned { best = at }
  }

  best
}
