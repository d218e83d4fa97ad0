// All that a run keeps track of, and what holds of it between any two steps.

part of hospital

type Hospital {
  plan: read Plan,
  now: Int = 0,
  diary: Heap<Due> = Heap(),
  board: Board,
  queue: Queue,
  // The patients who have been promised a bed and haven't set off for it, in order.
  promised: List<Ticket> = [],
  // How many patients have arrived, and not yet reached a bed.
  waiting: Size = 0,
  // The jobs that no cleaner has started.
  cleaning_jobs: List<CleaningJob> = [],
  cleaners: Team,
  porters: Team,
  // For each patient who has been admitted.
  stays: List<Stay?>,
  journeys: List<Journey>,
  transfers: List<Transfer> = [],
  openings: List<Opening> = [],
  moves_out: List<MoveOut> = [],
  // One for each of the board's escalation rooms.
  staffing: List<Staffing>,
  // One for each bed, in the board's order.
  timelines: List<Timeline>,
}
  claim board.bed_count(@board.rooms) == @plan.bed_count() and @timelines.size == @plan.bed_count()
  claim every timeline in @timelines { timeline.end == @now }
  claim @board.has_rooms_and_limit_of(@plan)

  // The board and the queue have each patient's true need, and tickets have their true turn.
  claim @board.has_patients_of(@plan)
  claim every ticket: Ticket {
    if @queue.need_of(ticket) is some(need) {
      is_true_turn(ticket, @plan) and @plan.arrivals[ticket.patient].need == need
    }
  }

  claim @promised.is_sorted() and every ticket in @promised { is_true_turn(ticket, @plan) }

  // Nobody in the queue holds a bed.
  claim every ticket: Ticket {
    if @queue.need_of(ticket) is not none { @board.patients[ticket.patient].place is none }
  }

  // Nobody is promised a bed in a room that's closed or stood down.
  claim every ticket in @promised {
    if @board.patients[ticket.patient].place is some(place) {
      not @board.rooms[place.room].is_closed and not @board.rooms[place.room].is_stood_down
    }
  }

  claim @stays.size == @plan.arrivals.size and @journeys.size == @plan.arrivals.size

  // A patient who starts in a bed never arrives, or waits for one.
  claim every id, journey in @journeys {
    if @plan.starts_in_bed(id) { journey.wait == Wait {} }
  }

  claim every due in @diary.items() { due.event.is_possible_in(@plan) }
  claim every ticket: Ticket {
    if @queue.need_of(ticket) is not none { not @plan.starts_in_bed(ticket.patient) }
  }

  claim every ticket in @promised { not @plan.starts_in_bed(ticket.patient) }

  claim every method { identical(@plan, old @plan) }
  claim every method except [wait_until] { @now == old @now }

  // Nobody is admitted twice.
  claim every method { @keeps_admissions_of(old self) }

  // Only `open_room` opens a room, so what that requires holds of every opening.
  claim every method except [open_room, do_this_minute] {
    @board.rooms.size == (old @board).rooms.size and every r, room in @board.rooms {
      if (old @board).rooms[r].is_stood_down { room.is_stood_down }
    }
  }

  // Nobody who is waiting is forgotten, until the queue is emptied at the end of the run.
  claim every method except [empty_queue, leave_queue] {
    every ticket: Ticket {
      if (old self).is_in_hand(ticket) { @is_in_hand(ticket) }
    }
  }

spec fn is_true_turn(ticket: Ticket, plan: Plan) -> Bool {
  ticket.patient < plan.arrivals.size and ticket.arrived == plan.arrivals[ticket.patient].minute
}

// This is none until the patient's stay has begun.
spec fn Hospital.admitted_at(self, patient: Int) -> Int? {
  if @stays.get(patient) is some(some(_)) { @journeys.get(patient)?.admitted } else { none }
}

spec fn Hospital.keeps_admissions_of(self, before: Hospital) -> Bool {
  every id: Size {
    if before.admitted_at(id) is some(minute) { @admitted_at(id) == minute }
  }
}

spec fn Hospital.has_admitted_starters(self) -> Bool {
  every id: Size {
    if @plan.starts_in_bed(id) { @admitted_at(id) == 0 }
  }
}

// Whether the patient is listed as waiting, or a porter has come for them.
spec fn Hospital.is_in_hand(self, ticket: Ticket) -> Bool {
  @queue.need_of(ticket) is not none
    or @promised.has(ticket)
    or (ticket.patient < @board.patients.size and @board.patients[ticket.patient].trips > 0)
}

fn Hospital.new(plan: Plan) -> Hospital {
  proved require starts.are_valid(plan, plan.arrivals.size)
  claim identical(result.plan, plan) and result.now == 0

  // Each patient who names a bed is in it, and that has taken no porter and none of their moves.
  claim starts.are_in_beds(result.board, plan, plan.arrivals.size)
    and result.has_admitted_starters()
  claim result.porters == Team.new(plan.porters) and result.waiting == 0

  bed_board = starts.board_at_start(plan)
  var hospital = Hospital {
    plan,
    timelines: List.filled(bed_board.rooms.sum(room => room.beds.size), Timeline.new()),
    staffing: bed_board.escalation_rooms.map(at => Staffing {
      ward: bed_board.rooms[at].ward,
      room: bed_board.room_number(at),
    }),
    board: bed_board,
    queue: Queue.new(plan.wards.size),
    cleaners: Team.new(plan.cleaners),
    porters: Team.new(plan.porters),
    stays: List.filled(plan.arrivals.size, none),
    journeys: List.filled(plan.arrivals.size, Journey {}),
  }

  for patient, arrival in plan.arrivals {
    if arrival.starting_bed is none {
      hospital.schedule(arrival.minute, :arrival(patient))
    } else {
      hospital.begin_stay(patient)
      hospital.schedule(1, :settled_in)
    }
  }

  hospital.schedule_closures()
  hospital
}

fn Hospital.need(self, patient: Size) -> read Need { @plan.arrivals[patient].need }

fn Hospital.ticket(self, patient: Size) -> Ticket {
  Ticket { arrived: @plan.arrivals[patient].minute, patient }
}
