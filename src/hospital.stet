// Runs a plan. Time jumps from one minute in which something can change to the next. In each, all
// that's due happens first, and then the bed team hands out beds and jobs.

import ./board { Board, Place }
import ./discharge
import ./escalation { DueOpening }
import ./exchange
import ./lines { Want }
import ./placement { would_take }
import ./plan { Need, Period, Plan, minutes_per_hour }
import ./queue { Queue, Ticket }
import ./reasons { Demand }
import ./report { BedHistory, Hour, Journey, MoveOut, Opening, Report, Staffing, Transfer }
import ./room { Bed, Room }
import ./staff { ShiftPosition, Team }
import ./starts
import ./timeline { Timeline }
import ./transfer { Move, Stay, Timing }
import ./vacancies { Vacancies }
import ./waits { Cause, Wait }

// Those that are due in the same minute may happen in any order.
type Event =
  | arrival(Size)
  | end_of_cleaning(Place, ShiftPosition)
  | end_of_trip(Size, ShiftPosition)
  // Someone has been in their bed for a minute, and may now be moved.
  | settled_in
  | discharge(Size)
  // A room, and whether it's closed from now on.
  | closure(Size, Bool)
  // An escalation room has been open for its length.
  | standing_down(Size)

data Due { minute: Int, event: Event }

data CleaningJob { dirty_since: Int, place: Place, minutes: Int }

type Hospital {
  plan: read Plan,
  now: Int = 0,
  diary: Heap<Due> = Heap(),
  board: Board,
  queue: Queue,
  // The patients who have been promised a bed and haven't set off for it, in order.
  promised: List<Ticket> = [],
  // How many patients have arrived, and not yet reached a bed.
  waiting: Size = 0,
  // The jobs that no cleaner has started.
  cleaning_jobs: List<CleaningJob> = [],
  cleaners: Team,
  porters: Team,
  // For each patient who has been admitted.
  stays: List<Stay?>,
  journeys: List<Journey>,
  transfers: List<Transfer> = [],
  openings: List<Opening> = [],
  moves_out: List<MoveOut> = [],
  // One for each of the board's escalation rooms.
  staffing: List<Staffing>,
  // One for each bed, in the board's order.
  timelines: List<Timeline>,
}
  claim board.bed_count(@board.rooms) == @plan.bed_count() and @timelines.size == @plan.bed_count()
  claim every timeline in @timelines { timeline.end == @now }
  claim @board.has_rooms_and_limit_of(@plan)

  // The board and the queue have each patient's true need, and tickets have their true turn.
  claim @board.has_patients_of(@plan)
  claim every ticket: Ticket {
    if @queue.need_of(ticket) is some(need) {
      is_true_turn(ticket, @plan) and @plan.arrivals[ticket.patient].need == need
    }
  }

  claim @promised.is_sorted() and every ticket in @promised { is_true_turn(ticket, @plan) }

  // Nobody in the queue holds a bed.
  claim every ticket: Ticket {
    if @queue.need_of(ticket) is not none { @board.patients[ticket.patient].place is none }
  }

  // Nobody is promised a bed in a room that's closed or stood down.
  claim every ticket in @promised {
    if @board.patients[ticket.patient].place is some(place) {
      not @board.rooms[place.room].is_closed and not @board.rooms[place.room].is_stood_down
    }
  }

  claim @stays.size == @plan.arrivals.size and @journeys.size == @plan.arrivals.size

  // A patient who starts in a bed never arrives, or waits for one.
  claim every id, journey in @journeys {
    if @plan.starts_in_bed(id) { journey.wait == Wait {} }
  }

  claim every due in @diary.items() { due.event.is_possible_in(@plan) }
  claim every ticket: Ticket {
    if @queue.need_of(ticket) is not none { not @plan.starts_in_bed(ticket.patient) }
  }

  claim every ticket in @promised { not @plan.starts_in_bed(ticket.patient) }

  claim every method { identical(@plan, old @plan) }
  claim every method except [wait_until] { @now == old @now }

  // Nobody is admitted twice.
  claim every method { @keeps_admissions_of(old self) }

  // Only `open_room` opens a room, so what that requires holds of every opening.
  claim every method except [open_room, do_this_minute] {
    @board.rooms.size == (old @board).rooms.size and every r, room in @board.rooms {
      if (old @board).rooms[r].is_stood_down { room.is_stood_down }
    }
  }

  // Nobody who is waiting is forgotten, until the queue is emptied at the end of the run.
  claim every method except [empty_queue, leave_queue] {
    every ticket: Ticket {
      if (old self).is_in_hand(ticket) { @is_in_hand(ticket) }
    }
  }

spec fn Event.is_possible_in(self, plan: Plan) -> Bool {
  if self is :arrival(patient) { not plan.starts_in_bed(patient) }
}

spec fn is_true_turn(ticket: Ticket, plan: Plan) -> Bool {
  ticket.patient < plan.arrivals.size and ticket.arrived == plan.arrivals[ticket.patient].minute
}

// This is none until the patient's stay has begun.
spec fn Hospital.admitted_at(self, patient: Int) -> Int? {
  if @stays.get(patient) is some(some(_)) { @journeys.get(patient)?.admitted } else { none }
}

spec fn Hospital.keeps_admissions_of(self, before: Hospital) -> Bool {
  every id: Size {
    if before.admitted_at(id) is some(minute) { @admitted_at(id) == minute }
  }
}

spec fn Hospital.has_admitted_starters(self) -> Bool {
  every id: Size {
    if @plan.starts_in_bed(id) { @admitted_at(id) == 0 }
  }
}

// Whether the patient is listed as waiting, or a porter has come for them.
spec fn Hospital.is_in_hand(self, ticket: Ticket) -> Bool {
  @queue.need_of(ticket) is not none
    or @promised.has(ticket)
    or (ticket.patient < @board.patients.size and @board.patients[ticket.patient].trips > 0)
}

// Whether the patient is in the queue, and holds no bed.
spec fn Hospital.is_queuing(self, ticket: Ticket) -> Bool {
  ticket.patient < @plan.arrivals.size
    and @queue.need_of(ticket) is not none
    and @board.patients[ticket.patient].place is none
}

// The line in which the patient would wait for this room.
spec fn Hospital.line_for(self, ticket: Ticket, room: Size) -> Want? {
  Want.new(try @board.rooms.get(room)?.ward, try @plan.arrivals.get(ticket.patient)?.need)
}

// Whether the bed suits the patient, who is waiting for one, or for a clean one in place of theirs.
spec fn Hospital.could_offer(self, ticket: Ticket, place: Place) -> Bool {
  @board.could_have(ticket.patient, place) and match @board.patients[ticket.patient].place {
    none => @is_queuing(ticket)
    some(held) => @promised.has(ticket) and @board.is_dirty(held) and @board.is_clean(place)
  }
}

// Whether nobody in the queue who came before this patient could have the bed.
spec fn Hospital.is_first_for(self, ticket: Ticket, place: Place) -> Bool {
  every other: Ticket {
    if @is_queuing(other) and @board.could_have(other.patient, place) { ticket <= other }
  }
}

// Whether the patient was promised a bed whose cleaning hasn't started, and no cleaner is on shift.
spec fn Hospital.is_stranded(self, ticket: Ticket) -> Bool {
  @promised.has(ticket)
    and @board.patients.get(ticket.patient)?.place is some(held)
    and @board.has_bed(held)
    and @board.rooms[held.room].beds[held.bed].stage is :awaiting_cleaner
    and not @cleaners.covers_minute(@now)
}

// Whether a move may be made for the patient, or a room opened.
spec fn Hospital.awaits_move(self, ticket: Ticket) -> Bool {
  @is_queuing(ticket) or @is_stranded(ticket)
}

// The timing of a move that starts now.
spec fn Hospital.timing(self) -> Timing {
  Timing {
    start: @now,
    trip_minutes: @plan.trip_minutes,
    clean_minutes: @plan.clean_minutes,
    has_second_porter: @porters.could_start_two_jobs(@now),
    stays: @stays,
  }
}

// Whether the move would free a place for this patient, and a porter could make it now.
spec fn Hospital.could_move_for(self, ticket: Ticket, move: Move) -> Bool {
  @awaits_move(ticket)
    and @porters.could_start_job(@now)
    and move.helps(@board, @timing(), ticket.patient)
}

// Nobody waits for a bed while one that suits them is free.
spec fn Hospital.has_no_bed_to_offer(self) -> Bool {
  every ticket: Ticket {
    every place: Place { not @could_offer(ticket, place) }
  }
}

// Nobody waits for a bed while one move by a spare porter would free one.
spec fn Hospital.has_no_move_to_make(self) -> Bool {
  every ticket: Ticket {
    every move: Move { not @could_move_for(ticket, move) }
  }
}

// Whether the bed's room could be opened for the patient, once they had waited its trigger.
spec fn Hospital.could_open_for(self, ticket: Ticket, place: Place) -> Bool {
  @awaits_move(ticket) and escalation.could_open(@board, ticket.patient, place)
}

// If nothing changes, no room could be opened now, or in any minute before `until`.
spec fn Hospital.has_no_room_to_open(self, until: Int) -> Bool {
  every ticket: Ticket {
    every place: Place {
      if @could_open_for(ticket, place) {
        until <= escalation.triggered_at(@board, ticket, place.room)
      }
    }
  }
}

// Whether the move is out of a stood-down room, and a porter could make it now.
spec fn Hospital.could_move_out(self, move: Move) -> Bool {
  @porters.could_start_job(@now) and escalation.is_move_out(move, @board, @timing())
}

spec fn Hospital.has_nobody_to_move_out(self) -> Bool {
  every move: Move { not @could_move_out(move) }
}

// Whether the bed team has done all that it can in this minute, apart from sending cleaners.
spec fn Hospital.is_settled(self) -> Bool {
  @has_no_bed_to_offer()
    and @has_no_move_to_make()
    and @has_no_room_to_open(until: @now + 1)
    and @has_nobody_to_move_out()
}

// Whether no earlier arrival of the patient's group and need of isolation waits for a dirty bed on
// the ward.
spec fn Hospital.overtakes_nobody(self, ticket: Ticket, ward: Size) -> Bool {
  @plan.arrivals.get(ticket.patient)?.need is some(need) and every other in @promised {
    if other < ticket
        and @board.patients[other.patient].place is some(held)
        and @board.is_dirty(held) {
      @board.rooms[held.room].ward != ward
        or @plan.arrivals[other.patient].need.group != need.group
        or @plan.arrivals[other.patient].need.is_isolated != need.is_isolated
    }
  }
}

spec fn Hospital.has_no_exchange_to_make(self) -> Bool {
  every earlier in @promised {
    every later in @promised { not exchange.is_due(@board, earlier, later) }
  }
}

// The plan has to be valid.
pub fn run(plan: Plan) -> Report {
  require plan.hours > 0
  proved require starts.are_valid(plan, plan.arrivals.size)
  claim result.accounts_for(plan)
  claim report.has_no_wait_for_starters(result.journeys, plan)

  var hospital = Hospital.new(plan)
  var hours = List<Hour>()
  for hour in 0..plan.hours {
    invariant hospital.has_admitted_starters()

    end = (hour + 1) * minutes_per_hour
    hospital.do_this_minute()
    hours.push(Hour { census: hospital.board.census(), waiting: hospital.waiting })
    while hospital.next_change() is some(minute) and minute < end {
      hospital.wait_until(minute)
      hospital.do_this_minute()
    }

    hospital.wait_until(end)
  }

  hospital.empty_queue()
  beds = hospital.bed_histories()
  report.add_to_hours(edit hours, beds)
  Report {
    journeys: hospital.journeys,
    beds,
    transfers: hospital.transfers,
    openings: hospital.openings,
    moves_out: hospital.moves_out,
    staffing: hospital.staffing,
    hours,
  }
}

fn Hospital.new(plan: Plan) -> Hospital {
  proved require starts.are_valid(plan, plan.arrivals.size)
  claim identical(result.plan, plan) and result.now == 0

  // Each patient who names a bed is in it, and that has taken no porter and none of their moves.
  claim starts.are_in_beds(result.board, plan, plan.arrivals.size)
    and result.has_admitted_starters()
  claim result.porters == Team.new(plan.porters) and result.waiting == 0

  bed_board = starts.board_at_start(plan)
  var hospital = Hospital {
    plan,
    timelines: List.filled(bed_board.rooms.sum(room => room.beds.size), Timeline.new()),
    staffing: bed_board.escalation_rooms.map(at => Staffing {
      ward: bed_board.rooms[at].ward,
      room: bed_board.room_number(at),
    }),
    board: bed_board,
    queue: Queue.new(plan.wards.size),
    cleaners: Team.new(plan.cleaners),
    porters: Team.new(plan.porters),
    stays: List.filled(plan.arrivals.size, none),
    journeys: List.filled(plan.arrivals.size, Journey {}),
  }

  for patient, arrival in plan.arrivals {
    if arrival.starting_bed is none {
      hospital.schedule(arrival.minute, :arrival(patient))
    } else {
      hospital.begin_stay(patient)
      hospital.schedule(1, :settled_in)
    }
  }

  hospital.schedule_closures()
  hospital
}

fn Hospital.schedule_closures(edit self) {
  for room in 0..@board.rooms.size {
    for period in copy @board.rooms[room].closed_periods {
      @schedule(period.from, :closure(room, true))
      @schedule(period.until, :closure(room, false))
    }
  }
}

fn Hospital.schedule(edit self, minute: Int, event: Event) {
  proved require event.is_possible_in(@plan)

  @diary.push(Due { minute, event }, is_sooner)
}

fn is_sooner(a: Due, b: Due) -> Bool { a.minute < b.minute }

// The end of a cleaners' shift counts, because it may leave someone stranded.
fn Hospital.next_change(self) -> Int? {
  // No trigger is slept through.
  claim every ticket: Ticket {
    every place: Place {
      if @could_open_for(ticket, place) {
        result is some(minute)
          and minute <= max(escalation.triggered_at(@board, ticket, place.room), @now)
      }
    }
  }

  minutes = [
    @diary.peek()?.minute,
    @cleaners.next_start(@now),
    @cleaners.next_end(@now),
    @porters.next_start(@now),
    @next_opening()?.minute,
  ]
  minutes.filter_map(minute => minute).min()
}

// Lets time pass in which nothing changes. No other method can, so what this requires holds in
// every minute.
fn Hospital.wait_until(edit self, minute: Int) {
  proved require @is_settled() and @has_no_room_to_open(until: minute)
  claim @now == minute

  @record_waits(minute - @now)
  @record_staffing(minute)
  record_beds(edit @timelines, @board.rooms, @demand(), minute)
  @now = minute
}

fn Hospital.record_waits(edit self, minutes: Int) {
  if not @queue.is_empty() { @queue.add_wait(minutes, @board) }
  for ticket in @promised {
    cause: Cause = if @has_clean_bed(ticket) { :porter } else { :cleaning }
    @journeys[ticket.patient].wait.add(cause, minutes)
  }
}

fn Hospital.record_staffing(edit self, until: Int) {
  for at, room in @board.escalation_rooms {
    if @board.rooms[room].is_staffed() { @staffing[at].add(Period { from: @now, until }) }
  }
}

fn record_beds(edit timelines: [Timeline], rooms: [Room], demand: Demand, until: Int) {
  claim if timelines.size == board.bed_count(rooms) {
    timelines.all(timeline => timeline.end == until)
  }

  var at = 0
  for r, room in rooms {
    invariant at == board.bed_count(rooms[..r]) and at <= timelines.size
    invariant every i in 0..at { timelines[i].end == until }

    for bed in room.beds {
      timelines[at].extend(until, reasons.use_of(room, bed, demand), bed.holder?.patient)
      at += 1
    }
  }
}

fn Hospital.demand(self) -> Demand {
  var demand = Demand.new(@plan.wards.size)
  for want in @queue.wants() { demand.add(want.ward, want.is_isolated) }
  for ticket in @promised_dirty_beds() {
    need = @need(ticket.patient)
    for ward in need.wards { demand.add(ward, need.is_isolated) }
  }

  demand
}

// A patient's time in the queue only reaches their journey when they leave it.
fn Hospital.empty_queue(edit self) {
  proved require @now == @plan.hours * 60

  while not @queue.is_empty() {
    for ticket in @queue.fronts() { @leave_queue(ticket) }
  }
}

fn Hospital.join_queue(edit self, ticket: Ticket) {
  require @board.patients[ticket.patient].place is none
  proved require is_true_turn(ticket, @plan) and not @plan.starts_in_bed(ticket.patient)

  @queue.join(@need(ticket.patient), ticket)
}

fn Hospital.leave_queue(edit self, ticket: Ticket) {
  // Someone who started in a bed was never in the queue.
  claim not @plan.starts_in_bed(ticket.patient)

  @queue.leave(ticket, edit @journeys[ticket.patient].wait)
}

fn Hospital.bed_histories(self) -> List<BedHistory> {
  claim result.size == @plan.bed_count()
  claim every history in result { timeline.covers(history.spells, @now) }

  var histories = List<BedHistory>()
  for at, room in @board.rooms {
    invariant histories.size == board.bed_count(@board.rooms[..at])

    position = @board.room_number(at)
    for bed in 0..room.beds.size {
      spells = @timelines[histories.size].spells
      histories.push(BedHistory { ward: room.ward, room: position, bed, spells })
    }
  }

  histories
}

fn Hospital.do_this_minute(edit self) {
  claim @is_settled()

  while @diary.peek() is some(due) and due.minute == @now {
    invariant @keeps_admissions_of(old self)

    event = due.event
    @diary.pop(is_sooner)
    @handle(event)
  }

  // Porters admit patients before they move any. A move may free beds for several, and whoever gets
  // a dirty bed by an exchange may find a clean one elsewhere. An opening frees beds too, and a
  // move out may let its room open for someone else.
  loop {
    invariant @keeps_admissions_of(old self)

    @promise_beds()
    if exchange.find(@board, @promised) is some((earlier, later)) {
      @exchange_promises(earlier, later)
      continue
    }

    @send_porters()
    if @next_transfer() is some((waiter, move)) {
      @make_transfer(waiter, move)
    } else if @next_opening() is some(opening) and opening.minute == @now {
      @open_room(opening.ticket, opening.place)
    } else {
      move = @next_move_out() else break
      @move_out(move)
    }
  }

  @send_cleaners()
}

fn Hospital.handle(edit self, event: Event) {
  proved require event.is_possible_in(@plan)
  claim if event is :arrival(patient) { @is_in_hand(@ticket(patient)) }

  match event {
    :arrival(patient) => {
      @join_queue(@ticket(patient))
      @waiting += 1
    }
    :end_of_cleaning(place, shift) => {
      @cleaners.finish_job(shift)
      @board.finish_cleaning(place)
    }
    :end_of_trip(patient, shift) => {
      @porters.finish_job(shift)
      @board.put_in_bed(patient)
      if edit @stays[patient] is some(stay) {
        stay.in_bed_since = @now
      } else {
        @waiting -= 1
        @begin_stay(patient)
      }

      @schedule(@now + 1, :settled_in)
    }
    :settled_in => {}
    :discharge(patient) => {
      @leave_bed(patient)
      @journeys[patient].left = @now
    }
    :closure(room, is_closed) => {
      if is_closed { @withdraw_promises(room) }
      @board.set_closed(room, is_closed)
    }
    :standing_down(room) => {
      @withdraw_promises(room)
      @board.set_stood_down(room, true)
    }
  }
}

// Those who haven't set off for the room go back to the queue, and keep their turn.
fn Hospital.withdraw_promises(edit self, room: Size) {
  claim every ticket in @promised { @board.patients[ticket.patient].place?.room != room }

  while @promised.find_where(ticket => @board.place_of(ticket.patient).room == room) is some(at) {
    ticket = @promised.remove(at)
    @board.withdraw_promise(ticket.patient)
    @join_queue(ticket)
  }
}

fn Hospital.need(self, patient: Size) -> read Need { @plan.arrivals[patient].need }

fn Hospital.ticket(self, patient: Size) -> Ticket {
  Ticket { arrived: @plan.arrivals[patient].minute, patient }
}

fn Hospital.begin_stay(edit self, patient: Size) {
  proved require @admitted_at(patient) is none

  @journeys[patient].admitted = @now

  ward = @board.rooms[@board.place_of(patient).room].ward
  fit_at = @now + @plan.arrivals[patient].care_minutes
  leaves_at = discharge.leaving_time(@plan.wards[ward].habit, fit_at, @plan.seed, patient)
  @stays[patient] = Stay { in_bed_since: @now, leaves_at }
  @schedule(leaves_at, :discharge(patient))
}

fn Hospital.leave_bed(edit self, patient: Size) {
  minutes = if @need(patient).is_isolated { @plan.deep_clean_minutes } else { @plan.clean_minutes }
  @cleaning_jobs.push(CleaningJob { dirty_since: @now, place: @board.place_of(patient), minutes })
  @board.take_out_of_bed(patient)
}

// A bed that's given up may suit someone who was passed over, so each promise starts a new search.
fn Hospital.promise_beds(edit self) {
  claim @has_no_bed_to_offer()

  while @next_promise() is some((ticket, place)) { @promise(ticket, place) }
}

// The longest waiter who can be given a bed, or a clean bed in place of a dirty one.
fn Hospital.next_promise(self) -> (Ticket, Place)? {
  claim if result is some((ticket, place)) {
    is_true_turn(ticket, @plan) and @board.could_have(ticket.patient, place)
  }

  claim every other: Ticket {
    every place: Place {
      if @could_offer(other, place) { result is some((ticket, _)) and ticket <= other }
    }
  }

  fronts = @queue.fronts()
  with_dirty_beds = @promised_dirty_beds()

  // A bed that suits someone in a line suits the patient at its front.
  prove every other: Ticket {
    every place: Place {
      if @is_queuing(other) and @board.could_have(other.patient, place) {
        @line_for(other, place.room) is some(want)
          and @queue.is_in_line(want, other)
          and any front in fronts { front <= other and @queue.is_in_line(want, front) }
      }
    }
  }

  prove every other: Ticket {
    every place: Place {
      if @is_queuing(other) and @board.could_have(other.patient, place) {
        any front in fronts { front <= other and @board.could_have(front.patient, place) }
      }
    }
  }

  if fronts.is_empty() and with_dirty_beds.is_empty() { return none }

  vacancies = Vacancies.new(@board)
  offer = placement.first_served(@board, vacancies, fronts, must_be_clean: false)
  swap = placement.first_served(@board, vacancies, with_dirty_beds, must_be_clean: true)

  prove every other: Ticket {
    every place: Place {
      if @could_offer(other, place) and not @is_queuing(other) {
        swap is some((ticket, _)) and ticket <= other
      }
    }
  }

  (swapper, _) = swap else return offer
  if offer is some((ticket, _)) and ticket < swapper { offer } else { swap }
}

fn Hospital.promised_dirty_beds(self) -> List<Ticket> {
  @promised.filter(ticket => not @has_clean_bed(ticket))
}

fn Hospital.has_clean_bed(self, ticket: Ticket) -> Bool {
  @board.bed_of(ticket.patient).stage is :clean
}

// The patient has to be in the queue, or else hold a promise, which this replaces.
fn Hospital.promise(edit self, ticket: Ticket, place: Place) {
  proved require is_true_turn(ticket, @plan) and @board.could_have(ticket.patient, place)

  // Nobody jumps the queue, even for a place that a move has freed.
  proved require @is_first_for(ticket, place)

  claim @board.patients[ticket.patient].place == place
  claim every id, other in @board.patients {
    id == ticket.patient or other.place == (old @board).patients[id].place
  }

  if @board.patients[ticket.patient].place is none {
    @leave_queue(ticket)
    @promised.insert(@promised.partition_point(other => other < ticket), ticket)
  } else {
    @board.withdraw_promise(ticket.patient)
  }

  // allow(slow-guard): It looks at one patient's wards, and is what keeps them off any other.
  @board.promise(ticket.patient, place)
}

fn Hospital.exchange_promises(edit self, earlier: Ticket, later: Ticket) {
  proved require @promised.has(earlier)
    and @promised.has(later)
    and exchange.is_due(@board, earlier, later)
  proved require @has_no_bed_to_offer()

  // Each gets the other's bed. Nobody is left without one, and nobody's move is used up.
  claim @board.patients[earlier.patient].place == (old @board).patients[later.patient].place
  claim @board.patients[later.patient].place == (old @board).patients[earlier.patient].place
  claim @board.has_a_bed_for_all_in(old @board)
  claim every id, patient in @board.patients { patient.trips == (old @board).patients[id].trips }

  dirty = @board.place_of(earlier.patient)
  clean = @board.place_of(later.patient)
  @board.withdraw_promise(earlier.patient)
  @board.withdraw_promise(later.patient)

  // allow(slow-guard): It looks at one patient's wards, and is what keeps them off any other.
  @board.promise(earlier.patient, clean)

  // allow(slow-guard): So does this.
  @board.promise(later.patient, dirty)
}

fn Hospital.send_porters(edit self) {
  proved require @has_no_bed_to_offer() and @has_no_exchange_to_make()
  claim @has_no_bed_to_offer()

  while @porters.has_someone_spare(@now) {
    invariant @has_no_exchange_to_make()

    at = @promised.find_where(ticket => @has_clean_bed(ticket)) else return
    spec before = self
    patient = @promised.remove(at).patient

    // Nobody new is waiting, so there's still no bed to offer.
    prove every ticket: Ticket {
      if @promised.has(ticket) { before.promised.has(ticket) }
    }

    @start_trip(patient)
    minutes_left = @plan.hours * minutes_per_hour - @now
    @journeys[patient].wait.add(:trip, min(@plan.trip_minutes, minutes_left))
  }
}

fn Hospital.start_trip(edit self, patient: Size) {
  // Unless it's a move, like patients get clean beds in order of arrival.
  proved require @stays.get(patient) is some(some(_))
    or (@board.patients.get(patient)?.place is some(place)
      and @overtakes_nobody(@ticket(patient), @board.rooms[place.room].ward))

  claim every id, other in @board.patients { other.place == (old @board).patients[id].place }
  claim every other: Size {
    every place: Place {
      @board.could_have(other, place) == (old @board).could_have(other, place)
    }
  }

  claim every place: Place {
    @board.is_dirty(place) == (old @board).is_dirty(place)
      and @board.is_clean(place)
        == ((old @board).is_clean(place) and place != @board.patients[patient].place)
  }

  @board.set_off(patient)
  shift = @porters.start_job(@now)
  @schedule(@now + @plan.trip_minutes, :end_of_trip(patient, shift))
}

// The longest waiter for whom one move would free a place, if a porter is spare to make it.
fn Hospital.next_transfer(self) -> (Size, Move)? {
  claim if result is some((waiter, move)) {
    move.helps(@board, @timing(), waiter) and @awaits_move(@ticket(waiter))
  }

  // If a porter is spare, nobody whom a move would help is passed over for a later arrival.
  claim every other: Ticket {
    every move: Move {
      if @could_move_for(other, move) { result is some((waiter, _)) and @ticket(waiter) <= other }
    }
  }

  if not @porters.has_someone_spare(@now) { return none }
  turns = @turns_for_moves()
  waiters = turns.map(ticket => ticket.patient)
  prove every i in 0..turns.size { @ticket(waiters[i]) == turns[i] and @awaits_move(turns[i]) }

  // A move that helps someone in a line helps the patient at its front.
  prove every other: Ticket {
    every move: Move {
      if @is_queuing(other) and move.helps(@board, @timing(), other.patient) {
        @line_for(other, move.from.room) is some(want)
          and @queue.is_in_line(want, other)
          and any front in turns { front <= other and @queue.is_in_line(want, front) }
      }
    }
  }

  prove every other: Ticket {
    every move: Move {
      if @awaits_move(other) and move.helps(@board, @timing(), other.patient) {
        any i in 0..turns.size {
          turns[i] <= other and move.helps(@board, @timing(), waiters[i])
        }
      }
    }
  }

  if turns.is_empty() { return none }
  found = transfer.find(@board, Vacancies.new(@board), waiters, @move_timing())

  // The turns are in order, so the first who is helped is the earliest.
  prove every i in 0..turns.size {
    if found is some((waiter, _)) and waiters[..i + 1].has(waiter) { @ticket(waiter) <= turns[i] }
  }

  found
}

// Those who are stranded or first in some line, in order of arrival.
fn Hospital.turns_for_moves(self) -> List<Ticket> {
  claim result.is_sorted()
  claim every ticket in result { @awaits_move(ticket) }
  claim every ticket: Ticket {
    if @is_stranded(ticket) { result.has(ticket) }
  }

  claim every want: Want {
    every ticket: Ticket {
      if @queue.is_in_line(want, ticket) {
        any front in result { @queue.is_in_line(want, front) and front <= ticket }
      }
    }
  }

  (@queue.fronts() + @stranded()).sorted()
}

// Those who were promised a bed that no cleaner is coming to.
fn Hospital.stranded(self) -> List<Ticket> {
  claim every ticket: Ticket { result.has(ticket) == @is_stranded(ticket) }

  if @cleaners.has_someone_on_shift(@now) { return [] }
  @promised.filter(ticket => @board.bed_of(ticket.patient).stage is :awaiting_cleaner)
}

fn Hospital.move_timing(self) -> Timing {
  claim identical(result, @timing())

  Timing {
    start: @now,
    trip_minutes: @plan.trip_minutes,
    clean_minutes: @plan.clean_minutes,
    has_second_porter: @porters.has_two_spare(@now),
    stays: @stays,
  }
}

// The freed place is promised at once, so that nobody else can take it and waste the move.
fn Hospital.make_transfer(edit self, waiter: Size, move: Move) {
  proved require move.helps(@board, @timing(), waiter)
  proved require @awaits_move(@ticket(waiter)) and @has_no_bed_to_offer()

  // The move would help nobody who awaits one and came earlier.
  proved require every other: Ticket {
    if @awaits_move(other) and move.helps(@board, @timing(), other.patient) {
      @ticket(waiter) <= other
    }
  }

  // The move was needed, and it worked: the waiter gets a bed in the room that was left.
  claim @board.patients[waiter].place is some(freed) and freed.room == move.from.room
  claim @board.patients[move.patient].place == move.to

  // Nobody is left without a bed, and a waiter who gives one up gets a clean one.
  claim @board.has_a_bed_for_all_in(old @board)
  claim if (old @board).patients[waiter].place is not none {
    @board.patients[waiter].place is some(freed) and @board.is_clean(freed)
  }

  spec before = self
  spec must_be_clean = @board.patients[waiter].place is not none

  // This is a bed that the move frees.
  spec free_bed = @board.rooms[move.from.room].beds.find(Bed {})
  spec freed = Place { room: move.from.room, bed: free_bed else move.from.bed }
  @leave_bed(move.patient)
  spec vacated = @board
  prove every other: Size {
    if vacated.suits(move.from.room, other, leaver: other)
        and before.board.patients[other].place is none {
      before.board.suits(move.from.room, other, leaver: move.patient)
    }
  }

  prove would_take(@board, @ticket(waiter), freed, must_be_clean)
  prove every place: Place {
    if would_take(@board, @ticket(waiter), place, must_be_clean) { place.room == move.from.room }
  }

  // allow(slow-guard): It looks at one patient's wards, and is what keeps them off any other.
  @board.promise(move.patient, move.to)
  prove would_take(@board, @ticket(waiter), freed, must_be_clean)
  prove every place: Place {
    if would_take(@board, @ticket(waiter), place, must_be_clean) { place.room == move.from.room }
  }

  prove every other: Size {
    if @board.suits(move.from.room, other, leaver: other) {
      vacated.suits(move.from.room, other, leaver: other)
    }
  }

  prove @board.has_a_bed_for_all_in(before.board)
  @start_trip(move.patient)
  prove @board.has_a_bed_for_all_in(before.board)

  // So the search below always finds a bed.
  prove would_take(@board, @ticket(waiter), freed, must_be_clean)
  place =
    placement.best_bed(@board, Vacancies.new(@board), waiter) else panic("the move freed a place")

  @promise(@ticket(waiter), place)

  @journeys[move.patient].moves += 1
  @transfers.push(Transfer {
    minute: @now,
    patient: move.patient,
    from_bed: @board.bed_number(move.from),
    to_bed: @board.bed_number(move.to),
    for_patient: waiter,
  })
}

// The next room to open, now or later, if nothing else changes first.
fn Hospital.next_opening(self) -> DueOpening? {
  claim if result is some(opening) {
    @awaits_move(opening.ticket) and opening.opens_as_soon_as_allowed(@board, @now)
  }

  claim every other: Ticket {
    every place: Place {
      if @could_open_for(other, place) {
        escalation.is_no_later(result, @board, other, place.room, @now)
      }
    }
  }

  if @board.escalation_rooms.is_empty() { return none }
  turns = @turns_for_moves()

  // A room that could be opened for someone in a line could be for the patient at its front.
  prove every other: Ticket {
    every place: Place {
      if @is_queuing(other) and escalation.could_open(@board, other.patient, place) {
        @line_for(other, place.room) is some(want)
          and @queue.is_in_line(want, other)
          and any front in turns { front <= other and @queue.is_in_line(want, front) }
      }
    }
  }

  prove every other: Ticket {
    every place: Place {
      if @could_open_for(other, place) {
        any front in turns {
          front <= other and escalation.could_open(@board, front.patient, place)
        }
      }
    }
  }

  escalation.next_opening(@board, turns, @now)
}

fn Hospital.open_room(edit self, ticket: Ticket, place: Place) {
  proved require @could_open_for(ticket, place)
    and @has_no_bed_to_offer()
    and @has_no_move_to_make()

  // The patient has waited the plan's trigger, and no room could be opened for an earlier arrival.
  proved require @board.rooms[place.room].escalation is some(planned)
    and @now - @plan.arrivals[ticket.patient].minute >= planned.trigger
  proved require every other: Ticket {
    every bed: Place {
      if @could_open_for(other, bed) and escalation.triggered_at(@board, other, bed.room) <= @now {
        ticket <= other
      }
    }
  }

  // They get the clean bed, and nobody is left without one.
  claim @board.patients[ticket.patient].place == place and @board.is_clean(place)
  claim @board.has_a_bed_for_all_in(old @board)

  @board.set_stood_down(place.room, false)
  @promise(ticket, place)

  room = @board.rooms[place.room]
  length = room.escalation?.length else panic("only an escalation room is opened")
  @openings.push(Opening {
    minute: @now,
    ward: room.ward,
    room: @board.room_number(place.room),
    patient: ticket.patient,
  })

  @schedule(@now + length, :standing_down(place.room))
}

// The earliest arrival who can be moved out of a stood-down room, if a porter is spare to do it.
fn Hospital.next_move_out(self) -> Move? {
  claim if result is some(move) { escalation.is_move_out(move, @board, @timing()) }
  claim every other: Move {
    if @could_move_out(other) {
      result is some(move) and @ticket(move.patient) <= @ticket(other.patient)
    }
  }

  tickets = escalation.left_behind(@board).map(patient => @ticket(patient))
  if tickets.is_empty() or not @porters.has_someone_spare(@now) { return none }
  (_, move) = try escalation.first_move_out(@board, Vacancies.new(@board), tickets, @move_timing())
  move
}

fn Hospital.move_out(edit self, move: Move) {
  proved require escalation.is_move_out(move, @board, @timing())

  // It takes no bed that someone is waiting for, and no porter who could make a transfer.
  proved require @has_no_bed_to_offer()
    and @has_no_move_to_make()
    and @has_no_room_to_open(until: @now + 1)

  claim @board.patients[move.patient].place == move.to
  claim @board.has_a_bed_for_all_in(old @board)

  @leave_bed(move.patient)

  // allow(slow-guard): It looks at one patient's wards, and is what keeps them off any other.
  @board.promise(move.patient, move.to)
  @start_trip(move.patient)

  @journeys[move.patient].moves += 1
  @moves_out.push(MoveOut {
    minute: @now,
    patient: move.patient,
    from_bed: @board.bed_number(move.from),
    to_bed: @board.bed_number(move.to),
  })
}

fn Hospital.send_cleaners(edit self) {
  proved require @is_settled()
  claim @is_settled()

  while @cleaners.has_someone_spare(@now) {
    invariant @is_settled()

    at = @cleaning_jobs.find_min_by(job => @urgency(job)) else return
    job = @cleaning_jobs.swap_remove(at)
    @board.start_cleaning(job.place)
    shift = @cleaners.start_job(@now)
    @schedule(@now + job.minutes, :end_of_cleaning(job.place, shift))
  }
}

// Promised beds come first, in their patients' order, and then those that have been dirty longest.
fn Hospital.urgency(self, job: CleaningJob) -> (Int, Int, Int, Int) {
  guest =
    @board.bed(job.place).holder else return (1, job.dirty_since, job.place.room, job.place.bed)
  (0, @ticket(guest.patient).arrived, guest.patient, 0)
}
