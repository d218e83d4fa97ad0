// Who is waiting for a bed, and whose turn it is.

part of hospital

// Whether the patient is in the queue, and holds no bed.
spec fn Hospital.is_queuing(self, ticket: Ticket) -> Bool {
  ticket.patient < @plan.arrivals.size
    and @queue.need_of(ticket) is not none
    and @board.patients[ticket.patient].place is none
}

// The line in which the patient would wait for this room.
spec fn Hospital.line_for(self, ticket: Ticket, room: Size) -> Want? {
  Want.new(try @board.rooms.get(room)?.ward, try @plan.arrivals.get(ticket.patient)?.need)
}

// Whether the patient was promised a bed whose cleaning hasn't started, and no cleaner is on shift.
spec fn Hospital.is_stranded(self, ticket: Ticket) -> Bool {
  @promised.has(ticket)
    and @board.patients.get(ticket.patient)?.place is some(held)
    and @board.has_bed(held)
    and @board.rooms[held.room].beds[held.bed].stage is :awaiting_cleaner
    and not @cleaners.covers_minute(@now)
}

// Whether a move may be made for the patient, or a room opened.
spec fn Hospital.awaits_move(self, ticket: Ticket) -> Bool {
  @is_queuing(ticket) or @is_stranded(ticket)
}

fn Hospital.join_queue(edit self, ticket: Ticket) {
  require @board.patients[ticket.patient].place is none
  proved require is_true_turn(ticket, @plan) and not @plan.starts_in_bed(ticket.patient)

  @queue.join(@need(ticket.patient), ticket)
}

fn Hospital.leave_queue(edit self, ticket: Ticket) {
  // Someone who started in a bed was never in the queue.
  claim not @plan.starts_in_bed(ticket.patient)

  @queue.leave(ticket, edit @journeys[ticket.patient].wait)
}

fn Hospital.promised_dirty_beds(self) -> List<Ticket> {
  @promised.filter(ticket => not @has_clean_bed(ticket))
}

fn Hospital.has_clean_bed(self, ticket: Ticket) -> Bool {
  @board.bed_of(ticket.patient).stage is :clean
}

// Those who were promised a bed that no cleaner is coming to.
fn Hospital.stranded(self) -> List<Ticket> {
  claim every ticket: Ticket { result.has(ticket) == @is_stranded(ticket) }

  if @cleaners.has_someone_on_shift(@now) { return [] }
  @promised.filter(ticket => @board.bed_of(ticket.patient).stage is :awaiting_cleaner)
}

// Those who are stranded or first in some line, in order of arrival.
fn Hospital.turns_for_moves(self) -> List<Ticket> {
  claim result.is_sorted()
  claim every ticket in result { @awaits_move(ticket) }
  claim every ticket: Ticket {
    if @is_stranded(ticket) { result.has(ticket) }
  }

  claim every want: Want {
    every ticket: Ticket {
      if @queue.is_in_line(want, ticket) {
        any front in result { @queue.is_in_line(want, front) and front <= ticket }
      }
    }
  }

  (@queue.fronts() + @stranded()).sorted()
}
