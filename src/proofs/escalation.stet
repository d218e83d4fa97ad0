// What the search for a room to open knows partway through.

part of escalation

spec fn overlooks_no_room(
  first: DueOpening?,
  board: Board,
  ticket: Ticket,
  rooms: [Size],
  now: Int,
) -> Bool {
  every place: Place {
    if rooms.has(place.room) and could_open(board, ticket.patient, place) {
      is_no_later(first, board, ticket, place.room, now)
    }
  }
}

spec fn overlooks_no_ward(
  first: DueOpening?,
  board: Board,
  ticket: Ticket,
  wards: [Int],
  now: Int,
) -> Bool {
  every place: Place {
    if could_open(board, ticket.patient, place) and wards.has(board.rooms[place.room].ward) {
      is_no_later(first, board, ticket, place.room, now)
    }
  }
}

spec fn overlooks_nobody(first: DueOpening?, board: Board, waiters: [Ticket], now: Int) -> Bool {
  every ticket in waiters {
    every place: Place {
      if could_open(board, ticket.patient, place) {
        is_no_later(first, board, ticket, place.room, now)
      }
    }
  }
}
