// Who is waiting for a bed, and whose turn it is.

part of hospital

// Whether the patient is in the queue, and holds no bed.
spec fn Hospital.is_queuing(self, ticket: Ticket) -> Bool {
  ticket.patient < @plan.arrivals.size
    and @queue.need_of(ticket) is not none
    and @board.patients[ticket.patient].place is none
}

// Whether both patients list the ward, and have the same group and need of isolation. Then any of
// its rooms that would do for one of them would do for the other.
spec fn Hospital.are_alike_on(self, ward: Int, one: Ticket, other: Ticket) -> Bool {
  @board.patients.get(one.patient) is some(first)
    and @board.patients.get(other.patient) is some(second)
    and first.wards.has(ward)
    and second.wards.has(ward)
    and first.guest.group == second.guest.group
    and first.guest.is_isolated == second.guest.is_isolated
}

// Whether, on each of their wards, everyone in the queue is one of `fronts`, or is behind one who
// is like them. That's why a search for a bed, a move or an opening need try nobody else in it.
spec fn Hospital.is_queue_led_by(self, fronts: [Ticket]) -> Bool {
  every other: Ticket {
    every ward: Int {
      if @is_queuing(other) and @board.patients[other.patient].wards.has(ward) {
        any front in fronts {
          front <= other and @is_queuing(front) and @are_alike_on(ward, front, other)
        }
      }
    }
  }
}

// Whether the patient was promised a bed whose cleaning hasn't started, and no cleaner is on shift.
spec fn Hospital.is_stranded(self, ticket: Ticket) -> Bool {
  @promised.has(ticket)
    and @board.patients.get(ticket.patient)?.place is some(held)
    and @board.has_bed(held)
    and @board.rooms[held.room].beds[held.bed].stage is :awaiting_cleaner
    and not @cleaners.covers_minute(@now)
}

// Whether a move may be made for the patient, or a room opened.
spec fn Hospital.awaits_move(self, ticket: Ticket) -> Bool {
  @is_queuing(ticket) or @is_stranded(ticket)
}

fn Hospital.join_queue(edit self, ticket: Ticket) {
  require @board.patients[ticket.patient].place is none
  proved require is_true_turn(ticket, @plan) and not @plan.starts_in_bed(ticket.patient)

  @queue.join(@need(ticket.patient), ticket)
}

fn Hospital.leave_queue(edit self, ticket: Ticket) {
  // Someone who started in a bed was never in the queue.
  claim not @plan.starts_in_bed(ticket.patient)

  @queue.leave(ticket, edit @journeys[ticket.patient].wait)
}

// Those who are first in some line, in order.
fn Hospital.fronts(self) -> List<Ticket> {
  claim every front in result { @is_queuing(front) }
  claim @is_queue_led_by(result)

  fronts = @queue.fronts()

  // Each stands in a line at the ward, and that line has a front.
  prove every other: Ticket {
    every ward: Int {
      if @is_queuing(other) and @board.patients[other.patient].wards.has(ward) {
        want = Want.new(ward, @plan.arrivals[other.patient].need)
        @queue.is_in_line(want, other)
          and any front in fronts { front <= other and @queue.is_in_line(want, front) }
      }
    }
  }

  fronts
}

fn Hospital.promised_dirty_beds(self) -> List<Ticket> {
  @promised.filter(ticket => not @has_clean_bed(ticket))
}

fn Hospital.has_clean_bed(self, ticket: Ticket) -> Bool {
  @board.bed_of(ticket.patient).stage is :clean
}

// Those who were promised a bed that no cleaner is coming to.
fn Hospital.stranded(self) -> List<Ticket> {
  claim every ticket: Ticket { result.has(ticket) == @is_stranded(ticket) }

  if @cleaners.has_someone_on_shift(@now) { return [] }
  @promised.filter(ticket => @board.bed_of(ticket.patient).stage is :awaiting_cleaner)
}

// Those who are stranded or first in some line, in order of arrival.
fn Hospital.turns_for_moves(self) -> List<Ticket> {
  claim result.is_sorted()
  claim every ticket in result { @awaits_move(ticket) }
  claim every ticket: Ticket {
    if @is_stranded(ticket) { result.has(ticket) }
  }

  claim @is_queue_led_by(result)

  (@fronts() + @stranded()).sorted()
}
