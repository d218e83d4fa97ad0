// Checks the rules in NOTES.md in every minute of a run. It reads only the plan and the report, and
// shares no code with the simulation.

import /beds
import /src/board { Census }
import /src/plan { Need, Plan, RoomPlan, Shift }
import /src/report { Report }
import /src/timeline { Use }
import /src/waits { Cause }
import ./invented

// One bed in one minute.
data Cell { number: Size, ward: Size, room: Size, use: Use, patient: Size? }

fn Cell.is_dirty(self) -> Bool { @use is :awaiting_cleaner | :being_cleaned }

fn Cell.is_free(self) -> Bool {
  @use is :no_demand | :wrong_ward | :blocked_by_isolation | :not_private | :other_group
}

// The whole hospital in one minute.
data Minute { plan: read Plan, report: read Report, now: Int, cells: List<Cell> }

fn minute_of(plan: Plan, report: Report, now: Int) -> Minute {
  cells = List.filled_by(report.beds.size, number => {
    bed = report.beds[number]
    [spell] = bed.spells.filter(spell => spell.from <= now < spell.until) else panic("one reason")
    Cell { number, ward: bed.ward, room: bed.room, use: spell.use, patient: spell.patient }
  })

  Minute { plan, report, now, cells }
}

fn Minute.need(self, patient: Size) -> read Need { @plan.arrivals[patient].need }

fn Minute.room(self, cell: Cell) -> read RoomPlan { @plan.wards[cell.ward].rooms[cell.room] }

fn Minute.is_closed(self, cell: Cell) -> Bool {
  @room(cell).closures.any(closure => closure.from <= @now < closure.until)
}

fn Minute.bed_of(self, patient: Size) -> Cell? {
  @cells.first_where(cell => cell.patient == patient)
}

fn Minute.holders_in_room(self, cell: Cell) -> List<Size> {
  @cells
    .filter(other => other.ward == cell.ward and other.room == cell.room)
    .filter_map(other => other.patient)
}

// Whether the bed's ward and room allow the patient, leaving out a roommate who might be moved.
fn Minute.allows(self, cell: Cell, patient: Size, moved: Size? = none) -> Bool {
  need = @need(patient)
  others = @holders_in_room(cell).filter(other => other != patient and other != moved)
  is_group_allowed = match @room(cell).restriction {
    :mixed => true
    :one_group => others.all(other => @need(other).group == need.group)
    :only(group) => need.group == group
  }

  is_isolation_kept = others.all(other => not @need(other).is_isolated and not need.is_isolated)
  need.wards.has(cell.ward) and is_group_allowed and is_isolation_kept
}

fn Minute.vacancies(self) -> List<Cell> {
  @cells.filter(cell => cell.patient is none and not @is_closed(cell))
}

// Those who have arrived, and not yet reached a bed.
fn Minute.waiting(self) -> List<Size> {
  var waiting = List<Size>()
  for patient, arrival in @plan.arrivals {
    if @report.journeys[patient].admitted is some(admitted) and admitted <= @now { continue }
    if arrival.minute <= @now { waiting.push(patient) }
  }

  waiting
}

fn Minute.needing_clean_beds(self) -> List<Size> {
  @waiting().filter(patient => @bed_of(patient)?.is_dirty() != false)
}

fn Minute.count(self, use: Use) -> Int { @cells.count(cell => cell.use == use) }

fn Minute.on_duty(self, shifts: [Shift]) -> Int {
  shifts
    .filter(shift => (@now + 1440 - shift.start) % 1440 < shift.minutes)
    .sum(shift => shift.people)
}

fn Minute.check_holders(self) {
  for cell in @cells {
    expect (cell.use is :closed)
      == (cell.patient is none and not cell.is_dirty() and @is_closed(cell))
    patient = cell.patient else continue
    expect not cell.is_free() and @allows(cell, patient)
    expect cell.use is :occupied | :patient_on_the_way or not @is_closed(cell)
  }

  waiting = @waiting()
  for patient, journey in @report.journeys {
    held = @cells.filter(cell => cell.patient == patient)
    if waiting.has(patient) {
      expect held.size <= 1 and held.all(cell => cell.use is not :occupied)
    } else if @plan.arrivals[patient].minute > @now
        or (journey.left is some(left) and left <= @now) {
      expect held.is_empty()
    } else {
      expect held.size == 1 and held[0].use is :occupied | :patient_on_the_way
    }
  }
}

fn Minute.check_nobody_waits_needlessly(self) {
  for patient in @needing_clean_beds() {
    suitable = @vacancies().filter(cell => @allows(cell, patient))
    expect suitable.all(cell => cell.is_dirty())
    if @bed_of(patient) is none {
      expect suitable.is_empty()
      expect @count(:patient_on_the_way) >= @on_duty(@plan.porters)
        or not @would_a_move_help(patient)
    }
  }

  expect @count(:awaiting_cleaner) == 0 or @count(:being_cleaned) >= @on_duty(@plan.cleaners)
  expect @count(:awaiting_porter) == 0 or @count(:patient_on_the_way) >= @on_duty(@plan.porters)
}

fn Minute.would_a_move_help(self, waiter: Size) -> Bool {
  @cells.any(from => {
    mover = from.patient else return false
    moves = @report.transfers.count(move => move.patient == mover and move.minute <= @now)

    // For someone who outstays the run, the report only shows that they stay until its end.
    stays_until = @report.journeys[mover].left else @plan.hours * 60
    is_settled = @report.beds[from.number].spells.all(spell => spell.from != @now)
    from.use is :occupied
      and is_settled
      and moves < @plan.move_limit
      and stays_until > @now + @plan.trip_minutes
      and not @is_closed(from)
      and @allows(from, waiter, moved: mover)
      and @cells.any(
        to => to.is_free() and (to.ward, to.room) != (from.ward, from.room) and @allows(to, mover)
      )
  })
}

fn Minute.check_reasons(self) {
  needs = @needing_clean_beds().map(patient => copy @need(patient))
  for cell in @cells.filter(cell => cell.is_free()) {
    here = needs.filter(need => need.wards.has(cell.ward))
    holders = @holders_in_room(cell)
    if needs.is_empty() {
      expect cell.use == :no_demand
    } else if here.is_empty() {
      expect cell.use == :wrong_ward
    } else if holders.any(holder => @need(holder).is_isolated) {
      expect cell.use == :blocked_by_isolation
    } else if not holders.is_empty() and here.all(need => need.is_isolated) {
      expect cell.use == :not_private
    } else {
      expect cell.use == :other_group
      expect here.any(need => match @room(cell).restriction {
        :mixed => false
        :one_group => holders.any(holder => @need(holder).group != need.group)
        :only(group) => group != need.group
      })
    }
  }
}

fn Minute.cause(self, patient: Size) -> Cause {
  if @bed_of(patient) is some(cell) {
    return if cell.is_dirty() {
      :cleaning
    } else if cell.use is :awaiting_porter {
      :porter
    } else {
      :trip
    }
  }

  if @vacancies().is_empty() { return :no_bed }
  if @vacancies().any(cell => @need(patient).wards.has(cell.ward)) {
    :room_restriction
  } else {
    :wrong_ward
  }
}

fn Minute.census(self) -> Census {
  Census {
    occupied: @count(:occupied),
    reserved: @count(:awaiting_porter) + @count(:patient_on_the_way),
    dirty: @count(:awaiting_cleaner) + @count(:being_cleaned),
    closed: @count(:closed),
    free: @cells.count(cell => cell.is_free()),
  }
}

fn check_each_minute(plan: Plan, report: Report) {
  expect report.beds.size == plan.wards.sum(ward => ward.rooms.sum(room => room.beds))
  var waits = List.filled(plan.arrivals.size, [0; Cause.all.size])
  var bed_minutes = List.filled(plan.hours, [0; Use.all.size])
  for now in 0..plan.hours * 60 {
    minute = minute_of(plan, report, now)
    minute.check_holders()
    minute.check_nobody_waits_needlessly()
    minute.check_reasons()
    for patient in minute.waiting() { waits[patient][Int(minute.cause(patient))] += 1 }
    for cell in minute.cells { bed_minutes[now / 60][Int(cell.use)] += 1 }
    if now % 60 == 0 {
      expect report.hours[now / 60].census == minute.census()
      expect report.hours[now / 60].waiting == minute.waiting().size
    }
  }

  expect report.journeys.map(journey => journey.wait.minutes) == waits
  expect report.hours.map(hour => hour.bed_minutes) == bed_minutes
}

fn audit(seed: Int) -> Report {
  plan = invented.plan_from(seed)
  report = beds.simulate(plan)
  check_each_minute(plan, report)
  report
}

test "every rule holds in an invented hospital" (seed: Int) { _ = audit(seed) }

test "every rule holds in hospitals that between them show every reason and cause" {
  reports = List.filled_by(2000, seed => audit(seed))
  hours = reports.flat_map(report => report.hours)
  journeys = reports.flat_map(report => report.journeys)
  for use in Use.all { expect hours.any(hour => hour.bed_minutes[Int(use)] > 0) }
  for cause in Cause.all {
    expect journeys.any(journey => journey.wait.minutes[Int(cause)] > 0)
  }

  expect journeys.any(journey => journey.moves == 2)
}
