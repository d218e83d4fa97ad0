// Keeps the waits, the staffing and the beds' histories for the report.

part of hospital

fn Hospital.record_waits(edit self, minutes: Int) {
  if not @queue.is_empty() { @queue.add_wait(minutes, @board) }
  for ticket in @promised {
    cause: Cause = if @has_clean_bed(ticket) { :porter } else { :cleaning }
    @journeys[ticket.patient].wait.add(cause, minutes)
  }
}

fn Hospital.record_staffing(edit self, until: Int) {
  for at, room in @board.escalation_rooms {
    if @board.rooms[room].is_staffed() { @staffing[at].add(Period { from: @now, until }) }
  }
}

fn record_beds(edit timelines: [Timeline], rooms: [Room], demand: Demand, until: Int) {
  claim if timelines.size == board.bed_count(rooms) {
    timelines.all(timeline => timeline.end == until)
  }

  var at = 0
  for r, room in rooms {
    invariant at == board.bed_count(rooms[..r]) and at <= timelines.size
    invariant every i in 0..at { timelines[i].end == until }

    for bed in room.beds {
      timelines[at].extend(until, reasons.use_of(room, bed, demand), bed.holder?.patient)
      at += 1
    }
  }
}

fn Hospital.demand(self) -> Demand {
  var demand = Demand.new(@plan.wards.size)
  for want in @queue.wants() { demand.add(want.ward, want.is_isolated) }
  for ticket in @promised_dirty_beds() {
    need = @need(ticket.patient)
    for ward in need.wards { demand.add(ward, need.is_isolated) }
  }

  demand
}

// A patient's time in the queue only reaches their journey when they leave it.
fn Hospital.empty_queue(edit self) {
  proved require @now == @plan.hours * 60

  while not @queue.is_empty() {
    for ticket in @queue.fronts() { @leave_queue(ticket) }
  }
}

fn Hospital.bed_histories(self) -> List<BedHistory> {
  claim result.size == @plan.bed_count()
  claim every history in result { timeline.covers(history.spells, @now) }

  var histories = List<BedHistory>()
  for at, room in @board.rooms {
    invariant histories.size == board.bed_count(@board.rooms[..at])

    position = @board.room_number(at)
    for bed in 0..room.beds.size {
      spells = @timelines[histories.size].spells
      histories.push(BedHistory { ward: room.ward, room: position, bed, spells })
    }
  }

  histories
}
