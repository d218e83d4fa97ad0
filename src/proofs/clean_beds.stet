// What the list of clean vacancies holds, and what a search of it knows partway through.

part of clean_beds

spec fn CleanBeds.are_all_clean_vacancies(self, board: Board) -> Bool {
  every _, listing in @by_kind {
    every ward, places in listing.by_ward {
      every place in places {
        board.is_vacancy(place) and board.is_clean(place) and board.rooms[place.room].ward == ward
      }
    }
  }
}

// Whether a bed in the room is listed for this kind of patient.
spec fn CleanBeds.has(self, kind: Kind, board: Board, room: Size) -> Bool {
  board.rooms.get(room)?.ward is some(ward)
    and @by_kind.get(kind) is some(listing)
    and listing.wards.has(ward)
    and ward < listing.by_ward.size
    and any place in listing.by_ward[ward] { place.room == room }
}

// Whether the room is listed for everyone whom it would take.
spec fn CleanBeds.offers(self, board: Board, room: Size) -> Bool {
  room < board.rooms.size and every group: Int {
    every is_isolated: Bool {
      if board.rooms[room].is_fit_for(group, is_isolated, none) {
        @has(Kind { group, is_isolated }, board, room)
          or @has(Kind { group: none, is_isolated }, board, room)
      }
    }
  }
}

spec fn CleanBeds.offers_all(self, board: Board, places: [Place]) -> Bool {
  every place in places {
    if board.is_clean(place) { @offers(board, place.room) }
  }
}

spec fn has_no_way_out(board: Board, patient: Size, outside: Size, places: [Place]) -> Bool {
  every place in places { not is_way_out(board, patient, outside, place) }
}
