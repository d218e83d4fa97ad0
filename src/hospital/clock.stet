// Finds the next minute in which something can change, and lets time pass until then.

part of hospital

// The end of a cleaners' shift counts, because it may leave someone stranded.
fn Hospital.next_change(self) -> Int? {
  // No trigger is slept through.
  claim every ticket: Ticket {
    every place: Place {
      if @could_open_for(ticket, place) {
        result is some(minute)
          and minute <= max(escalation.triggered_at(@board, ticket, place.room), @now)
      }
    }
  }

  minutes = [
    @diary.peek()?.minute,
    @cleaners.next_start(@now),
    @cleaners.next_end(@now),
    @porters.next_start(@now),
    @next_opening()?.minute,
  ]
  minutes.filter_map(minute => minute).min()
}

// Lets time pass in which nothing changes. No other method can, so what this requires holds in
// every minute.
fn Hospital.wait_until(edit self, minute: Int) {
  proved require @is_settled() and @has_no_room_to_open(until: minute)
  claim @now == minute

  @record_waits(minute - @now)
  @record_staffing(minute)
  record_beds(edit @timelines, @board.rooms, @demand(), minute)
  @now = minute
}
