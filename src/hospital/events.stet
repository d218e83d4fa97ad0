// The diary of what's due, and what each event does.

part of hospital

// Those that are due in the same minute may happen in any order.
type Event =
  | arrival(Size)
  | end_of_cleaning(Place, ShiftPosition)
  | end_of_trip(Size, ShiftPosition)
  // Someone has been in their bed for a minute, and may now be moved.
  | settled_in
  | discharge(Size)
  // A room, and whether it's closed from now on.
  | closure(Size, Bool)
  // An escalation room has been open for its length.
  | standing_down(Size)

spec fn Event.is_possible_in(self, plan: Plan) -> Bool {
  if self is :arrival(patient) { not plan.starts_in_bed(patient) }
}

data Due { minute: Int, event: Event }

fn Hospital.schedule(edit self, minute: Int, event: Event) {
  proved require event.is_possible_in(@plan)

  @diary.push(Due { minute, event }, is_sooner)
}

fn is_sooner(a: Due, b: Due) -> Bool { a.minute < b.minute }

fn Hospital.schedule_closures(edit self) {
  for room in 0..@board.rooms.size {
    for period in copy @board.rooms[room].closed_periods {
      @schedule(period.from, :closure(room, true))
      @schedule(period.until, :closure(room, false))
    }
  }
}

fn Hospital.handle(edit self, event: Event) {
  proved require event.is_possible_in(@plan)
  claim if event is :arrival(patient) { @is_in_hand(@ticket(patient)) }

  match event {
    :arrival(patient) => {
      @join_queue(@ticket(patient))
      @waiting += 1
    }
    :end_of_cleaning(place, shift) => {
      @cleaners.finish_job(shift)
      @board.finish_cleaning(place)
    }
    :end_of_trip(patient, shift) => {
      @porters.finish_job(shift)
      @board.put_in_bed(patient)
      if edit @stays[patient] is some(stay) {
        stay.in_bed_since = @now
      } else {
        @waiting -= 1
        @begin_stay(patient)
      }

      @schedule(@now + 1, :settled_in)
    }
    :settled_in => {}
    :discharge(patient) => {
      @leave_bed(patient)
      @journeys[patient].left = @now
    }
    :closure(room, is_closed) => {
      if is_closed { @withdraw_promises(room) }
      @board.set_closed(room, is_closed)
    }
    :standing_down(room) => {
      @withdraw_promises(room)
      @board.set_stood_down(room, true)
    }
  }
}

// Those who haven't set off for the room go back to the queue, and keep their turn.
fn Hospital.withdraw_promises(edit self, room: Size) {
  claim every ticket in @promised { @board.patients[ticket.patient].place?.room != room }

  while @promised.find_where(ticket => @board.place_of(ticket.patient).room == room) is some(at) {
    ticket = @promised.remove(at)
    @board.withdraw_promise(ticket.patient)
    @join_queue(ticket)
  }
}

fn Hospital.begin_stay(edit self, patient: Size) {
  proved require @admitted_at(patient) is none

  @journeys[patient].admitted = @now

  ward = @board.rooms[@board.place_of(patient).room].ward
  fit_at = @now + @plan.arrivals[patient].care_minutes
  leaves_at = discharge.leaving_time(@plan.wards[ward].habit, fit_at, @plan.seed, patient)
  @stays[patient] = Stay { in_bed_since: @now, leaves_at }
  @schedule(leaves_at, :discharge(patient))
}

fn Hospital.leave_bed(edit self, patient: Size) {
  claim every id, other in @board.patients {
    other.place == if id == patient { none } else { (old @board).patients[id].place }
  }

  claim every place: Place {
    if @board.has_bed(place) {
      is_left = place == (old @board).patients[patient].place
      @board.bed(place)
        == if is_left { Bed { stage: :awaiting_cleaner } } else { (old @board).bed(place) }
    }
  }

  minutes = if @need(patient).is_isolated { @plan.deep_clean_minutes } else { @plan.clean_minutes }
  @cleaning_jobs.push(CleaningJob { dirty_since: @now, place: @board.place_of(patient), minutes })
  @board.take_out_of_bed(patient)
}
