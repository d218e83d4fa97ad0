// Checks the rules in NOTES.md and README.md in every minute of a run. It reads only the plan and
// the report, and shares no code with the simulation.

import /beds
import /src/board { Census }
import /src/plan { Need, Period, Plan, RoomPlan, Shift }
import /src/report { BedHistory, MoveOut, Opening, Report, Transfer }
import /src/timeline { Spell, Use }
import /src/waits { Cause }
import ./invented { Kind }

// One bed in one minute.
data Cell { number: Size, ward: Size, room: Size, use: Use, patient: Size? }

fn Cell.is_dirty(self) -> Bool { @use is :awaiting_cleaner | :being_cleaned }

fn Cell.is_in_room(self, ward: Size, room: Size) -> Bool { @ward == ward and @room == room }

fn Cell.is_free(self) -> Bool {
  @use is :no_demand | :wrong_ward | :blocked_by_isolation | :not_private | :other_group
}

// The whole hospital in one minute.
data Minute { plan: read Plan, report: read Report, now: Int, cells: List<Cell> }

fn minute_of(plan: Plan, report: Report, now: Int) -> Minute {
  cells = List.filled_by(report.beds.size, number => {
    bed = report.beds[number]
    [spell] = bed.spells.filter(spell => spell.from <= now < spell.until) else panic("one reason")
    Cell { number, ward: bed.ward, room: bed.room, use: spell.use, patient: spell.patient }
  })

  Minute { plan, report, now, cells }
}

fn Minute.need(self, patient: Size) -> read Need { @plan.arrivals[patient].need }

fn Minute.room(self, cell: Cell) -> read RoomPlan { @plan.wards[cell.ward].rooms[cell.room] }

fn Minute.is_closed(self, cell: Cell) -> Bool {
  @room(cell).closures.any(closure => closure.from <= @now < closure.until)
}

// Each time that the bed's room was opened, and when it was then due to stand down.
fn Minute.times_open(self, cell: Cell) -> List<Period> {
  length = @room(cell).escalation?.length else return []
  @report.openings
    .filter(opening => cell.is_in_room(opening.ward, opening.room))
    .map(opening => Period { from: opening.minute, until: opening.minute + length })
}

fn Minute.is_stood_down(self, cell: Cell) -> Bool {
  @room(cell).escalation is not none
    and not @times_open(cell).any(open => open.from <= @now < open.until)
}

fn Minute.is_shut(self, cell: Cell) -> Bool { @is_closed(cell) or @is_stood_down(cell) }

fn Minute.has_just_opened(self, cell: Cell) -> Bool {
  @times_open(cell).any(open => open.from == @now)
}

fn Minute.bed_of(self, patient: Size) -> Cell? {
  @cells.first_where(cell => cell.patient == patient)
}

fn Minute.holders_in_room(self, cell: Cell) -> List<Size> {
  @cells
    .filter(other => other.ward == cell.ward and other.room == cell.room)
    .filter_map(other => other.patient)
}

// Whether the bed's ward and room allow the patient, leaving out a roommate who might be moved.
fn Minute.allows(self, cell: Cell, patient: Size, moved: Size? = none) -> Bool {
  need = @need(patient)
  others = @holders_in_room(cell).filter(other => other != patient and other != moved)
  is_group_allowed = match @room(cell).restriction {
    :mixed => true
    :one_group => others.all(other => @need(other).group == need.group)
    :only(group) => need.group == group
  }

  is_isolation_kept = others.all(other => not @need(other).is_isolated and not need.is_isolated)
  need.wards.has(cell.ward) and is_group_allowed and is_isolation_kept
}

fn Minute.vacancies(self) -> List<Cell> {
  @cells.filter(cell => cell.patient is none and not @is_shut(cell))
}

// Those who have arrived, and not yet reached a bed.
fn Minute.waiting(self) -> List<Size> {
  var waiting = List<Size>()
  for patient, arrival in @plan.arrivals {
    if @report.journeys[patient].admitted is some(admitted) and admitted <= @now { continue }
    if arrival.minute <= @now { waiting.push(patient) }
  }

  waiting
}

fn Minute.needing_clean_beds(self) -> List<Size> {
  @waiting().filter(patient => @bed_of(patient)?.is_dirty() != false)
}

fn Minute.count(self, use: Use) -> Int { @cells.count(cell => cell.use == use) }

fn is_on(shift: Shift, now: Int) -> Bool { (now + 1440 - shift.start) % 1440 < shift.minutes }

fn on_duty(shifts: [Shift], now: Int) -> Int {
  shifts.filter(shift => is_on(shift, now)).sum(shift => shift.people)
}

fn Minute.check_holders(self) {
  for cell in @cells {
    expect (cell.use is :closed)
      == (cell.patient is none and not cell.is_dirty() and @is_closed(cell))
    expect (cell.use is :closed | :stood_down)
      == (cell.patient is none and not cell.is_dirty() and @is_shut(cell))
    patient = cell.patient else continue
    expect not cell.is_free() and @allows(cell, patient)
    expect cell.use is :occupied | :patient_on_the_way or not @is_shut(cell)
    if cell.use is :patient_on_the_way and @has_just_changed(cell) { expect not @is_shut(cell) }
  }

  waiting = @waiting()
  for patient, journey in @report.journeys {
    held = @cells.filter(cell => cell.patient == patient)
    if waiting.has(patient) {
      expect held.size <= 1 and held.all(cell => cell.use is not :occupied)
    } else if @plan.arrivals[patient].minute > @now
        or (journey.left is some(left) and left <= @now) {
      expect held.is_empty()
    } else {
      expect held.size == 1 and held[0].use is :occupied | :patient_on_the_way
    }
  }
}

fn Minute.check_nobody_waits_needlessly(self) {
  for patient in @needing_clean_beds() {
    suitable = @vacancies().filter(cell => @allows(cell, patient))
    expect suitable.all(cell => cell.is_dirty())
    held = @bed_of(patient)
    if held is none { expect suitable.is_empty() }
    if held is none or (held?.use == :awaiting_cleaner and on_duty(@plan.cleaners, @now) == 0) {
      expect @count(:patient_on_the_way) >= on_duty(@plan.porters, @now)
        or not @would_a_move_help(patient)
      expect not @could_open_a_room_for(patient)
    }
  }

  expect @count(:patient_on_the_way) >= on_duty(@plan.porters, @now)
    or not @could_move_someone_out()
  expect @count(:awaiting_cleaner) == 0 or @count(:being_cleaned) >= on_duty(@plan.cleaners, @now)
  expect @count(:awaiting_porter) == 0
    or @count(:patient_on_the_way) >= on_duty(@plan.porters, @now)
}

// The dirty beds on this one's ward that are promised to earlier arrivals who are like its patient.
fn Minute.overtaken_by(self, cell: Cell) -> List<Cell> {
  patient = cell.patient else return []
  @cells.filter(dirty => {
    other = dirty.patient else return false
    dirty.is_dirty()
      and dirty.ward == cell.ward
      and (@plan.arrivals[other].minute, other) < (@plan.arrivals[patient].minute, patient)
      and @need(other).group == @need(patient).group
      and @need(other).is_isolated == @need(patient).is_isolated
  })
}

fn Minute.check_nobody_is_overtaken(self) {
  for patient in @waiting() {
    cell = @bed_of(patient) else continue
    if cell.use is :awaiting_porter { expect @overtaken_by(cell).is_empty() }
    if cell.use is :patient_on_the_way and @has_just_changed(cell) {
      // Moves and openings come after admissions, so a promise that follows one is made after this
      // porter left. If a room stood down and opened again, that may be a promise that it had
      // before.
      has_later_step = @report.transfers.any(move => move.minute == @now)
        or @report.openings.any(opening => opening.minute == @now)
        or @report.moves_out.any(move => move.minute == @now)
      expect @overtaken_by(cell)
        .all(dirty => (has_later_step and @has_just_changed(dirty)) or @has_just_opened(dirty))
    }
  }
}

fn Minute.has_just_changed(self, cell: Cell) -> Bool {
  @report.beds[cell.number].spells.any(spell => spell.from == @now)
}

// Only a closure or standing down leaves someone who had a promise without one.
fn Minute.check_promises_are_kept(self, before: [Cell]) {
  for cell in before.filter(cell => cell.is_dirty() or cell.use is :awaiting_porter) {
    patient = cell.patient else continue
    expect @bed_of(patient) is not none
      or @is_closed(cell)
      or @times_open(cell).any(open => open.until == @now)
  }
}

// A patient's moves of both kinds, in order.
fn moves_of(report: Report, patient: Size) -> List<MoveOut> {
  transfers = report.transfers.map(move => MoveOut {
    minute: move.minute,
    patient: move.patient,
    from_bed: move.from_bed,
    to_bed: move.to_bed,
  })

  (transfers + report.moves_out)
    .filter(move => move.patient == patient)
    .sorted_by(move => move.minute)
}

fn Minute.may_move(self, mover: Size, from: Cell) -> Bool {
  // For someone who outstays the run, the report only shows that they stay until its end.
  stays_until = @report.journeys[mover].left else @plan.hours * 60
  from.use is :occupied
    and not @has_just_changed(from)
    and stays_until > @now + @plan.trip_minutes
    and moves_of(@report, mover).count(move => move.minute <= @now) < @plan.move_limit
}

fn Minute.could_open_a_room_for(self, patient: Size) -> Bool {
  waited = @now - @plan.arrivals[patient].minute
  @cells.any(cell => {
    trigger = @room(cell).escalation?.trigger else return false
    cell.use is :stood_down and waited >= trigger and @allows(cell, patient)
  })
}

fn Minute.could_move_someone_out(self) -> Bool {
  @cells.any(from => {
    mover = from.patient else return false
    @is_stood_down(from)
      and @may_move(mover, from)
      and @cells.any(to => to.is_free() and @room(to).escalation is none and @allows(to, mover))
  })
}

fn is_closed_within(room: RoomPlan, first: Int, last: Int) -> Bool {
  room.closures.any(closure => max(closure.from, first) <= min(closure.until - 1, last))
}

// A report doesn't show whose shift a trip is on, so this counts only porters who must be spare.
fn Minute.may_close_too_soon(self, from: Cell, frees_clean_bed: Bool) -> Bool {
  has_second_porter = on_duty(@plan.porters, @now) - @count(:patient_on_the_way) >= 2
  porter_at = @now + @plan.trip_minutes
  if frees_clean_bed {
    is_closed_within(@room(from), @now, if has_second_porter { @now } else { porter_at })
  } else {
    is_closed_within(@room(from), @now, max(porter_at, @now + @plan.clean_minutes))
  }
}

fn Minute.would_a_move_help(self, waiter: Size) -> Bool {
  @cells.any(from => {
    mover = from.patient else return false
    frees_clean_bed = @cells.any(bed => bed.is_free() and bed.is_in_room(from.ward, from.room))
    @may_move(mover, from)
      and not @is_shut(from)
      and @allows(from, waiter, moved: mover)
      and (@bed_of(waiter) is none or frees_clean_bed)
      and not @may_close_too_soon(from, frees_clean_bed)
      and @cells.any(
        to => to.is_free() and (to.ward, to.room) != (from.ward, from.room) and @allows(to, mover)
      )
  })
}

fn Minute.check_reasons(self) {
  needs = @needing_clean_beds().map(patient => copy @need(patient))
  for cell in @cells.filter(cell => cell.is_free()) {
    here = needs.filter(need => need.wards.has(cell.ward))
    holders = @holders_in_room(cell)
    if needs.is_empty() {
      expect cell.use == :no_demand
    } else if here.is_empty() {
      expect cell.use == :wrong_ward
    } else if holders.any(holder => @need(holder).is_isolated) {
      expect cell.use == :blocked_by_isolation
    } else if not holders.is_empty() and here.all(need => need.is_isolated) {
      expect cell.use == :not_private
    } else {
      expect cell.use == :other_group
      expect here.any(need => match @room(cell).restriction {
        :mixed => false
        :one_group => holders.any(holder => @need(holder).group != need.group)
        :only(group) => group != need.group
      })
    }
  }
}

fn Minute.cause(self, patient: Size) -> Cause {
  if @bed_of(patient) is some(cell) {
    return if cell.is_dirty() {
      :cleaning
    } else if cell.use is :awaiting_porter {
      :porter
    } else {
      :trip
    }
  }

  if @cells.any(
    cell => cell.patient is none
      and @is_closed(cell)
      and not @is_stood_down(cell)
      and @allows(cell, patient)
  ) {
    return :room_closed
  }

  if @vacancies().is_empty() { return :no_bed }
  if @vacancies().any(cell => @need(patient).wards.has(cell.ward)) {
    :room_restriction
  } else {
    :wrong_ward
  }
}

fn Minute.census(self) -> Census {
  Census {
    occupied: @count(:occupied),
    reserved: @count(:awaiting_porter) + @count(:patient_on_the_way),
    dirty: @count(:awaiting_cleaner) + @count(:being_cleaned),
    closed: @count(:closed) + @count(:stood_down),
    free: @cells.count(cell => cell.is_free()),
  }
}

fn Minute.check_staffed_rooms(self) {
  first_beds =
    @cells.filter(cell => @room(cell).escalation is not none and @report.beds[cell.number].bed == 0)
  expect @report.staffing.size == first_beds.size
  for at, cell in first_beds {
    staffing = @report.staffing[at]
    is_in_use = @cells.any(
      bed => bed.is_in_room(cell.ward, cell.room) and bed.use is :occupied | :patient_on_the_way
    )
    expect cell.is_in_room(staffing.ward, staffing.room)
    expect staffing.periods.count(period => period.from <= @now < period.until)
      == if is_in_use or not @is_stood_down(cell) { 1 } else { 0 }
  }
}

fn check_each_minute(plan: Plan, report: Report) {
  expect report.beds.size == plan.wards.sum(ward => ward.rooms.sum(room => room.beds))
  var waits = List.filled(plan.arrivals.size, [0; Cause.all.size])
  var bed_minutes = List.filled(plan.hours, [0; Use.all.size])
  var cells_before = List<Cell>()
  for now in 0..plan.hours * 60 {
    minute = minute_of(plan, report, now)
    minute.check_holders()
    minute.check_nobody_waits_needlessly()
    minute.check_nobody_is_overtaken()
    minute.check_promises_are_kept(cells_before)
    minute.check_reasons()
    minute.check_staffed_rooms()
    cells_before = minute.cells
    for patient in minute.waiting() { waits[patient][Int(minute.cause(patient))] += 1 }
    for cell in minute.cells { bed_minutes[now / 60][Int(cell.use)] += 1 }
    if now % 60 == 0 {
      expect report.hours[now / 60].census == minute.census()
      expect report.hours[now / 60].waiting == minute.waiting().size
    }
  }

  expect report.journeys.map(journey => journey.wait.minutes) == waits
  expect report.hours.map(hour => hour.bed_minutes) == bed_minutes
  for room in report.staffing {
    expect room.minutes == room.periods.sum(period => period.until - period.from)
    expect room.periods.all(period => 0 <= period.from < period.until <= plan.hours * 60)
  }
}

// A bed is cleaned for the full time after each patient, before anything else happens to it.
fn check_cleaning(plan: Plan, bed: BedHistory) {
  var cleaning_owed = 0
  for spell in bed.spells {
    match spell.use {
      :awaiting_cleaner => { expect cleaning_owed > 0 }
      :being_cleaned => cleaning_owed -= spell.until - spell.from
      else => { expect cleaning_owed == 0 }
    }

    expect cleaning_owed >= 0
    if spell.use is :occupied and spell.patient is some(patient) {
      is_deep = plan.arrivals[patient].need.is_isolated
      cleaning_owed = if is_deep { plan.deep_clean_minutes } else { plan.clean_minutes }
    }
  }
}

// The jobs of one kind, as the minutes in which each was being done.
fn jobs(report: Report, use: Use) -> List<(Int, Int)> {
  report.beds.flat_map(bed => {
    runs = bed.spells.chunks_by(spell => spell.use).filter(run => run[0].use == use)
    runs.map(run => (run[0].from, run[run.size - 1].until))
  })
}

// Whoever works on a job was on duty when it began, and does no other meanwhile.
fn check_staffing(shifts: [Shift], jobs: [(Int, Int)]) {
  for (now, _) in jobs {
    starts = jobs.filter(((from, until)) => from <= now < until).map(((from, _)) => from)
    able = shifts.filter(shift => starts.any(start => is_on(shift, start)))
    expect starts.size <= able.sum(shift => shift.people)
    expect starts.count(start => start == now) <= on_duty(shifts, now)
  }
}

// Each trip that a patient made, with the number of its bed, in order.
fn trips_of(report: Report, patient: Size) -> List<(Size, Spell)> {
  var trips = List<(Size, Spell)>()
  for number, bed in report.beds {
    for spell in bed.spells {
      if spell.use is :patient_on_the_way and spell.patient == patient {
        trips.push((number, spell))
      }
    }
  }

  trips.sorted_by(((_, spell)) => spell.from)
}

// The number of the bed that the plan starts the patient in.
fn starting_bed_of(plan: Plan, report: Report, patient: Size) -> Size? {
  start = try plan.arrivals[patient].starting_bed
  report.beds.find_where(
    bed => (bed.ward, bed.room, bed.bed) == (start.ward, start.room, start.bed)
  ) else panic("it's in the report")
}

// The numbers of the beds that a patient started in or set off for, in order.
fn beds_of(plan: Plan, report: Report, patient: Size) -> List<Size> {
  var numbers = trips_of(report, patient).map(((number, _)) => number)
  if starting_bed_of(plan, report, patient) is some(first) { numbers.insert(0, first) }
  numbers
}

fn check_start(plan: Plan, report: Report, patient: Size) {
  journey = report.journeys[patient]
  if starting_bed_of(plan, report, patient) is some(number) {
    first = report.beds[number].spells[0]
    expect first.use is :occupied and first.patient == patient
    expect journey.admitted == 0 and journey.wait.minutes.sum() == 0
  } else {
    expect journey.admitted != 0
  }
}

fn check_moves(plan: Plan, report: Report, patient: Size) {
  trips = trips_of(report, patient)
  route = beds_of(plan, report, patient)
  moves = moves_of(report, patient)
  expect moves.size == max(route.size - 1, 0) and moves.size == report.journeys[patient].moves
  expect moves.size <= plan.move_limit
  for (_, trip) in trips {
    expect trip.until == min(trip.from + plan.trip_minutes, plan.hours * 60)
  }

  for at, move in moves {
    expect (move.from_bed, move.to_bed) == (route[at], route[at + 1])
    expect move.minute == trips.last_items(moves.size)[at].1.from
  }

  for move in report.transfers.filter(move => move.patient == patient) {
    // It was made for someone who was waiting, and they now have a bed.
    minute = minute_of(plan, report, move.minute)
    expect minute.waiting().has(move.for_patient) and minute.bed_of(move.for_patient) is not none
    expect minute.need(move.for_patient).wards.has(report.beds[move.from_bed].ward)
  }
}

// The room was stood down and out of any closure, and the patient had waited its trigger.
fn Minute.check_opening(self, opening: Opening) {
  cell = @cells.first_where(cell => cell.is_in_room(opening.ward, opening.room))
    else panic("it's in the plan")
  trigger = @room(cell).escalation?.trigger else panic("it's an escalation room")
  expect @times_open(cell).count(open => open.from <= @now < open.until) == 1
    and not @is_closed(cell)
  expect @now >= @plan.arrivals[opening.patient].minute + trigger
  expect @waiting().has(opening.patient) and @bed_of(opening.patient) is not none
  expect @need(opening.patient).wards.has(opening.ward)
}

// The move may itself let the room open again.
fn Minute.check_move_out(self, move: MoveOut) {
  from = @cells[move.from_bed]
  expect @is_stood_down(from) or @has_just_opened(from)
  expect @room(@cells[move.to_bed]).escalation is none
}

fn check_discharge(plan: Plan, report: Report, patient: Size) {
  admitted = report.journeys[patient].admitted else return
  habit = plan.wards[report.beds[beds_of(plan, report, patient)[0]].ward].habit
  var decided = admitted + plan.arrivals[patient].care_minutes
  while not habit.rounds.is_empty() and not habit.rounds.has(decided % (7 * 1440)) { decided += 1 }

  delays: List<Int> = if habit.delays.is_empty() { [0] } else { habit.delays }
  if report.journeys[patient].left is some(left) {
    expect delays.has(left - decided)
  } else {
    expect delays.any(delay => decided + delay >= plan.hours * 60)
  }
}

fn audit(plan: Plan) {
  report = beds.simulate(plan)
  check_each_minute(plan, report)
  for bed in report.beds { check_cleaning(plan, bed) }
  check_staffing(plan.cleaners, jobs(report, :being_cleaned))
  check_staffing(plan.porters, jobs(report, :patient_on_the_way))
  for patient in 0..plan.arrivals.size {
    check_start(plan, report, patient)
    check_moves(plan, report, patient)
    check_discharge(plan, report, patient)
  }

  for opening in report.openings {
    minute_of(plan, report, opening.minute).check_opening(opening)
  }

  for move in report.moves_out { minute_of(plan, report, move.minute).check_move_out(move) }
}

test "every rule holds in an invented hospital" (seed: Int) { audit(Kind.busy_hours.plan(seed)) }

test "every rule holds in many hospitals of every kind" {
  set_time_limit(120s)
  kind = each(Kind.all)
  for seed in 0..kind.audited { audit(kind.plan(seed)) }
}

// The next tests look in these for rare events, to show that the audit has met them.
fn audited_reports(kind: Kind) -> List<Report> {
  List.filled_by(kind.audited, seed => beds.simulate(kind.plan(seed)))
}

test "the audit meets every reason and cause" {
  set_time_limit(120s)
  reports = audited_reports(:busy_hours) + audited_reports(:escalation).first_items(20)
  hours = reports.flat_map(report => report.hours)
  journeys = reports.flat_map(report => report.journeys)
  for use in Use.all { expect hours.any(hour => hour.bed_minutes[Int(use)] > 0) }
  for cause in Cause.all {
    expect journeys.any(journey => journey.wait.minutes[Int(cause)] > 0)
  }

  expect journeys.any(journey => journey.moves == 2)
}

test "the audit meets a third move, and a discharge in the second week" {
  set_time_limit(120s)
  expect audited_reports(:many_moves)
    .any(report => report.journeys.any(journey => journey.moves == 3))
  expect audited_reports(:days)
    .any(report => report.journeys.any(journey => (journey.left else 0) > 7 * 1440))
}

test "the audit meets someone who is moved both ways, and a move out that lets its room open" {
  set_time_limit(120s)
  reports = audited_reports(:escalation)
  expect reports.any(
    report => report.moves_out.any(out => report.transfers.any(move => move.patient == out.patient))
  )
  expect reports.any(report => report.moves_out.any(out => report.openings.any(opening => {
    bed = report.beds[out.from_bed]
    (opening.minute, opening.ward, opening.room) == (out.minute, bed.ward, bed.room)
  })))
}

test "the audit meets a full start, a move at minute 1, and a starter who is later moved out" {
  set_time_limit(120s)
  reports = audited_reports(:starts)
  expect reports.any(
    report => report.beds.size > 9 and report.hours[0].census.occupied == report.beds.size
  )
  expect reports.any(report => report.transfers.any(move => move.minute == 1))
  expect reports.any(
    report => report.moves_out.any(out => report.journeys[out.patient].admitted == 0)
  )
}

// The first minute after the move began in which its waiter set off for a bed, or anyone did for
// the room that it freed.
fn first_use(report: Report, move: Transfer) -> Int? {
  freed = report.beds[move.from_bed]
  minutes = report.beds.flat_map(bed => {
    is_freed = (bed.ward, bed.room) == (freed.ward, freed.room)
    trips =
      bed.spells.filter(spell => spell.use is :patient_on_the_way and spell.from >= move.minute)
    trips.filter(trip => is_freed or trip.patient == move.for_patient).map(trip => trip.from)
  })

  minutes.min()
}

// This is the harm that looking ahead is there to stop, and it doesn't use the rule.
test "with staff to spare and no deep cleans, no closure wastes a transfer" {
  set_time_limit(120s)
  var count = 0
  for seed in 0..1000 {
    var plan = Kind.closing_rooms.plan(seed)
    if plan.wards.any(ward => ward.rooms.any(room => room.escalation is not none)) { continue }

    plan.porters = [Shift { start: 0, minutes: 1440, people: 99 }]
    plan.cleaners = plan.porters
    plan.deep_clean_minutes = plan.clean_minutes
    report = beds.simulate(plan)
    count += report.transfers.size
    for move in report.transfers {
      freed = report.beds[move.from_bed]
      used = first_use(report, move) else plan.hours * 60 - 1
      expect not is_closed_within(plan.wards[freed.ward].rooms[freed.room], move.minute, used)
    }
  }

  expect count > 1000
}
