// Says whose wait has the cause "room closed". A room that's also stood down doesn't count.

import ./board { Board }
import ./lines { Want }
import ./room { Room }

spec fn has_closed_bed(room: Room) -> Bool {
  room.is_closed and not room.is_stood_down and any bed in room.beds { bed.holder is none }
}

// Whether a closed room has a bed that's nobody's, and that would meet the want if it were open.
spec fn is_shut_out(board: Board, want: Want) -> Bool {
  any room in board.rooms {
    room.ward == want.ward
      and has_closed_bed(room)
      and room.is_fit_for(want.group, want.is_isolated, none)
  }
}

// Those of the wants that a closed room has a bed for, whether it's clean or dirty.
pub fn shut_out(board: Board, wants: [Want]) -> List<Want> {
  claim every want: Want {
    result.has(want) == (wants.has(want) and is_shut_out(board, want))
  }

  var closed_by_ward = List.filled(board.rooms_by_ward.size, List<Size>())
  for at, room in board.rooms {
    invariant every ward, closed in closed_by_ward {
      every r in closed {
        r < at and board.rooms[r].ward == ward and has_closed_bed(board.rooms[r])
      }
    }

    invariant every r in 0..at {
      if has_closed_bed(board.rooms[r]) { closed_by_ward[board.rooms[r].ward].has(r) }
    }

    if room.is_closed and not room.is_stood_down and room.beds.any(bed => bed.holder is none) {
      closed_by_ward[room.ward].push(at)
    }
  }

  wants.filter(want => {
    closed_by_ward[want.ward].any(
      at => board.rooms[at].accepts_when_open(want.group, want.is_isolated)
    )
  })
}
