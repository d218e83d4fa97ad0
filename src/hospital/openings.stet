// Opens escalation rooms.

part of hospital

// Whether the bed's room could be opened for the patient, once they had waited its trigger.
spec fn Hospital.could_open_for(self, ticket: Ticket, place: Place) -> Bool {
  @awaits_move(ticket) and escalation.could_open(@board, ticket.patient, place)
}

// If nothing changes, no room could be opened now, or in any minute before `until`.
spec fn Hospital.has_no_room_to_open(self, until: Int) -> Bool {
  every ticket: Ticket {
    every place: Place {
      if @could_open_for(ticket, place) {
        until <= escalation.triggered_at(@board, ticket, place.room)
      }
    }
  }
}

// The next room to open, now or later, if nothing else changes first.
fn Hospital.next_opening(self) -> DueOpening? {
  claim if result is some(opening) {
    @awaits_move(opening.ticket) and opening.opens_as_soon_as_allowed(@board, @now)
  }

  claim every other: Ticket {
    every place: Place {
      if @could_open_for(other, place) {
        escalation.is_no_later(result, @board, other, place.room, @now)
      }
    }
  }

  if @board.escalation_rooms.is_empty() { return none }
  escalation.next_opening(@board, @turns_for_moves(), @now)
}

fn Hospital.open_room(edit self, ticket: Ticket, place: Place) {
  proved require @could_open_for(ticket, place)
    and @has_no_bed_to_offer()
    and @has_no_move_to_make()

  // The patient has waited the plan's trigger, and no room could be opened for an earlier arrival.
  proved require @board.rooms[place.room].escalation is some(planned)
    and @now - @plan.arrivals[ticket.patient].minute >= planned.trigger
  proved require every other: Ticket {
    every bed: Place {
      if @could_open_for(other, bed) and escalation.triggered_at(@board, other, bed.room) <= @now {
        ticket <= other
      }
    }
  }

  // They get the clean bed, and nobody is left without one.
  claim @board.patients[ticket.patient].place == place and @board.is_clean(place)
  claim @board.has_a_bed_for_all_in(old @board)

  @board.set_stood_down(place.room, false)
  @promise(ticket, place)

  room = @board.rooms[place.room]
  length = room.escalation?.length else panic("only an escalation room is opened")
  @openings.push(Opening {
    minute: @now,
    ward: room.ward,
    room: @board.room_number(place.room),
    patient: ticket.patient,
  })

  @schedule(@now + length, :standing_down(place.room))
}
