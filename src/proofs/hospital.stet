// What the start of a move does to the board, and why a transfer then has a place for its waiter.

part of hospital

// Whether the board has changed just by the start of the move.
spec fn has_begun(move: Move, before: Board, after: Board) -> Bool {
  after.rooms.size == before.rooms.size
    and after.patients.size == before.patients.size
    and every id, patient in after.patients {
      patient.guest == before.patients[id].guest and patient.wards == before.patients[id].wards
    }
    and every id, patient in after.patients {
      patient.place == if id == move.patient { move.to } else { before.patients[id].place }
    }
    and every r, room in after.rooms { has_same_rules(room, before.rooms[r]) }
    and after.has_bed(move.from)
    and after.bed(move.from) == Bed { stage: :awaiting_cleaner }
    and after.has_bed(move.to)
    and after.bed(move.to).stage is :patient_on_the_way
    and every place: Place {
      if after.has_bed(place) and place != move.from and place != move.to {
        before.has_bed(place) and after.bed(place) == before.bed(place)
      }
    }
}

spec fn has_same_rules(room: Room, other: Room) -> Bool {
  room.ward == other.ward
    and room.restriction == other.restriction
    and room.is_closed == other.is_closed
    and room.is_stood_down == other.is_stood_down
    and room.beds.size == other.beds.size
}

proof fn move_frees_a_place(
  before: Board,
  after: Board,
  move: Move,
  timing: Timing,
  waiter: Ticket,
) {
  spec must_be_clean = before.patients.get(waiter.patient)?.place is not none

  require move.helps(before, timing, waiter.patient) and has_begun(move, before, after)

  // The waiter could have a bed in the room that was left.
  claim any freed: Place { would_take(after, waiter, freed, must_be_clean) }

  // The move made no other bed suit them.
  claim every place: Place {
    if would_take(after, waiter, place, must_be_clean) and place.room != move.from.room {
      would_take(before, waiter, place, must_be_clean)
    }
  }

  // It would have helped anyone without a bed whom that room now suits.
  claim every other: Size {
    if after.suits(move.from.room, other, leaver: other) and before.patients[other].place is none {
      move.helps(before, timing, other)
    }
  }

  spec free_bed = before.rooms[move.from.room].beds.find(Bed {})
  spec freed = Place { room: move.from.room, bed: free_bed else move.from.bed }
  prove would_take(after, waiter, freed, must_be_clean)
}
