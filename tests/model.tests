// A slow, plain hospital that's written from NOTES.md, and shares no code with the simulation. It
// has no diary, queue or list of vacancies: it looks at every bed and patient in every minute.
// The audit checks that what happened was allowed, and this checks that it was the right choice.

import random

import /beds
import /src/plan { Need, Plan, RoomPlan, Shift }
import /src/report { MoveOut, Opening, Report, Transfer }
import /src/timeline { Use }
import ./invented { Kind }

type Stage = clean | on_the_way | occupied | dirty | being_cleaned

data Bed {
  number: Size,
  ward: Size,
  room: Size,
  stage: Stage = :clean,
  // When that stage began.
  since: Int = 0,
  holder: Size? = none,
  // How long it takes to clean after its last patient.
  clean_minutes: Int = 0,
  // When its room stands down, if that's an escalation room.
  open_until: Int = 0,
}

data Patient { id: Size, admitted: Int? = none, leaves_at: Int? = none, moves: Size = 0 }

// For each shift, when each of the jobs that it has started ends.
data Team { shifts: List<Shift>, job_ends: List<List<Int>> }

fn Team.new(shifts: [Shift]) -> Team { Team { shifts: copy shifts, job_ends: shifts.map(_ => []) } }

fn is_on(shift: Shift, now: Int) -> Bool { (now + 1440 - shift.start) % 1440 < shift.minutes }

fn Team.spare_shift(self, now: Int) -> Size? {
  for at, shift in @shifts {
    if is_on(shift, now) and @job_ends[at].count(end => end > now) < shift.people { return at }
  }

  none
}

fn Team.spare_count(self, now: Int) -> Int {
  var count = 0
  for at, shift in @shifts {
    if is_on(shift, now) {
      count += shift.people - @job_ends[at].count(end => end > now)
    }
  }

  count
}

data Model {
  plan: read Plan,
  now: Int = 0,
  beds: List<Bed>,
  patients: List<Patient>,
  // The patients, in order of arrival.
  turns: List<Size>,
  cleaners: Team,
  porters: Team,
  transfers: List<Transfer> = [],
  openings: List<Opening> = [],
  moves_out: List<MoveOut> = [],
}

fn Model.new(plan: Plan) -> Model {
  var all_beds = List<Bed>()
  for ward, ward_plan in plan.wards {
    for room, room_plan in ward_plan.rooms {
      for _ in 0..room_plan.beds { all_beds.push(Bed { number: all_beds.size, ward, room }) }
    }
  }

  ids = List<Size>.filled_by(plan.arrivals.size, id => id)
  Model {
    plan,
    beds: all_beds,
    patients: ids.map(id => Patient { id }),
    turns: ids.sorted_by(id => plan.arrivals[id].minute),
    cleaners: Team.new(plan.cleaners),
    porters: Team.new(plan.porters),
  }
}

fn Model.need(self, patient: Size) -> read Need { @plan.arrivals[patient].need }

fn Model.room(self, bed: Bed) -> read RoomPlan { @plan.wards[bed.ward].rooms[bed.room] }

fn Model.is_closed(self, bed: Bed, minutes_ahead: Int = 0) -> Bool {
  @room(bed).closures.any(closure => closure.from <= @now + minutes_ahead < closure.until)
}

fn Model.is_ordinary(self, bed: Bed) -> Bool { @room(bed).escalation is none }

fn Model.is_stood_down(self, bed: Bed) -> Bool { not @is_ordinary(bed) and bed.open_until <= @now }

fn Bed.shares_room_with(self, other: Bed) -> Bool { @ward == other.ward and @room == other.room }

fn Model.bed_of(self, patient: Size) -> Bed? { @beds.first_where(bed => bed.holder == patient) }

// Those who have arrived and not yet set off for their first bed, in order of arrival.
fn Model.waiting(self) -> List<Size> {
  @turns.filter(id => {
    @plan.arrivals[id].minute <= @now
      and @patients[id].admitted is none
      and @bed_of(id)?.stage != :on_the_way
  })
}

// Who holds a bed in this bed's room, apart from `leaver`.
fn Model.roommates(self, bed: Bed, leaver: Size) -> List<Size> {
  @beds
    .filter_map(other => if other.shares_room_with(bed) { other.holder } else { none })
    .filter(id => id != leaver)
}

// Whether the patient may be given this bed, once `leaver` has given up theirs.
fn Model.suits(self, bed: Bed, patient: Size, leaver: Size) -> Bool {
  not @is_stood_down(bed) and @would_suit(bed, patient, leaver)
}

// The same, if the room weren't stood down.
fn Model.would_suit(self, bed: Bed, patient: Size, leaver: Size) -> Bool {
  need = @need(patient)
  if not need.wards.has(bed.ward) or @is_closed(bed) { return false }

  roommates = @roommates(bed, leaver)
  if roommates.any(other => need.is_isolated or @need(other).is_isolated) { return false }
  match @room(bed).restriction {
    :mixed => true
    :one_group => roommates.all(other => @need(other).group == need.group)
    :only(group) => need.group == group
  }
}

fn Model.ward_choice(self, patient: Size, bed: Bed) -> Size {
  @need(patient).wards.find(bed.ward) else panic("it's one of their wards")
}

fn Model.room_choice(self, patient: Size, bed: Bed) -> Int {
  size = @room(bed).beds
  if @need(patient).is_isolated { return size }
  if not @roommates(bed, patient).is_empty() { 0 } else if size > 1 { 1 } else { 2 }
}

fn Model.suitable_beds(self, patient: Size) -> List<Bed> {
  @beds.filter(bed => bed.holder is none and @suits(bed, patient, leaver: patient))
}

fn Model.best_of(self, patient: Size, choices: [Bed], avoided: [Bed] = []) -> Bed? {
  choices.min_by(bed => {
    in_room = if bed.stage is :being_cleaned { -1 - bed.number } else { bed.number }
    is_dirty = bed.stage is not :clean
    (
      is_dirty,
      not @is_ordinary(bed),
      @ward_choice(patient, bed),
      avoided.any(other => other.shares_room_with(bed)),
      @room_choice(patient, bed),
      bed.room,
      in_room,
    )
  })
}

fn Model.begin(edit self, bed: Size, stage: Stage) {
  @beds[bed].stage = stage
  @beds[bed].since = @now
}

fn Model.vacate(edit self, bed: Size, patient: Size) {
  is_deep = @need(patient).is_isolated
  @beds[bed].clean_minutes = if is_deep { @plan.deep_clean_minutes } else { @plan.clean_minutes }
  @beds[bed].holder = none
  @begin(bed, :dirty)
}

fn Model.admit(edit self, patient: Size, ward: Size) {
  habit = @plan.wards[ward].habit
  var decided = @now + @plan.arrivals[patient].care_minutes
  while not habit.rounds.is_empty() and not habit.rounds.has(decided % (7 * 1440)) { decided += 1 }

  var luck = random.stream(@plan.seed, patient)
  @patients[patient].leaves_at = decided + (luck.choice(habit.delays) else 0)
  @patients[patient].admitted = @now
}

fn Model.fill_starting_beds(edit self) {
  for patient, arrival in @plan.arrivals {
    start = arrival.starting_bed else continue
    bed = @beds.filter(bed => bed.ward == start.ward and bed.room == start.room)[start.bed]
    @beds[bed.number].holder = patient
    @begin(bed.number, :occupied)
    @admit(patient, bed.ward)
  }
}

fn Model.do_what_is_due(edit self, bed: Bed) {
  if bed.stage is :being_cleaned and @now == bed.since + bed.clean_minutes {
    @begin(bed.number, :clean)
  }

  patient = bed.holder else return
  match bed.stage {
    :on_the_way => if @now == bed.since + @plan.trip_minutes {
      @begin(bed.number, :occupied)
      if @patients[patient].admitted is none { @admit(patient, bed.ward) }
    }
    :occupied => if @patients[patient].leaves_at == @now { @vacate(bed.number, patient) }
    else => if @is_closed(bed) or @is_stood_down(bed) { @beds[bed.number].holder = none }
  }
}

// Each of these seven does one thing, and says whether there was anything to do.
fn Model.promise_a_bed(edit self) -> Bool {
  for patient in @waiting() {
    held = @bed_of(patient)
    if held?.stage == :clean { continue }

    choices = @suitable_beds(patient).filter(bed => held is none or bed.stage is :clean)
    bed = @best_of(patient, choices) else continue
    if held is some(given_up) { @beds[given_up.number].holder = none }
    @beds[bed.number].holder = patient
    return true
  }

  false
}

fn Model.make_an_exchange(edit self) -> Bool {
  promised = @promised_beds()
  for turn, dirty in promised {
    if dirty.stage is :clean { continue }

    clean = promised[turn + 1..].last_where(bed => {
      bed.stage is :clean and bed.ward == dirty.ward and @kind_in(bed) == @kind_in(dirty)
    }) else continue

    @beds[clean.number].holder = dirty.holder
    @beds[dirty.number].holder = clean.holder
    return true
  }

  false
}

fn Model.send_a_porter(edit self) -> Bool {
  shift = @porters.spare_shift(@now) else return false
  bed = @promised_beds().first_where(bed => bed.stage is :clean) else return false
  @porters.job_ends[shift].push(@now + @plan.trip_minutes)
  @begin(bed.number, :on_the_way)
  true
}

fn Model.make_a_transfer(edit self) -> Bool {
  shift = @porters.spare_shift(@now) else return false
  move = @waiting().filter_map(waiter => @best_move(waiter)).first() else return false
  @start_move(shift, move.patient, move.from_bed, move.to_bed)
  @transfers.push(move)

  freed = @best_of(move.for_patient, @suitable_beds(move.for_patient)) else panic("it freed one")
  expect freed.shares_room_with(@beds[move.from_bed])
  if @bed_of(move.for_patient) is some(given_up) { @beds[given_up.number].holder = none }
  @beds[freed.number].holder = move.for_patient
  true
}

fn Model.open_a_room(edit self) -> Bool {
  for patient in @waiting().filter(patient => @is_unplaced_or_stranded(patient)) {
    waited = @now - @plan.arrivals[patient].minute
    choices = @beds.filter(bed => {
      @is_stood_down(bed)
        and @room(bed).escalation is some(escalation)
        and waited >= escalation.trigger
        and bed.stage is :clean
        and bed.holder is none
        and @would_suit(bed, patient, leaver: patient)
    })

    chosen = choices.min_by(bed => (@ward_choice(patient, bed), bed.number)) else continue
    length = @room(chosen).escalation?.length else panic("it was stood down")
    for edit bed in @beds {
      if bed.shares_room_with(chosen) { bed.open_until = @now + length }
    }

    if @bed_of(patient) is some(given_up) { @beds[given_up.number].holder = none }
    @beds[chosen.number].holder = patient
    @openings.push(Opening { minute: @now, ward: chosen.ward, room: chosen.room, patient })
    return true
  }

  false
}

fn Model.make_a_move_out(edit self) -> Bool {
  shift = @porters.spare_shift(@now) else return false
  for patient in copy @turns {
    from = @bed_of(patient) else continue
    if not @is_stood_down(from) or not @may_move(patient, from) { continue }

    choices = @suitable_beds(patient).filter(bed => bed.stage is :clean and @is_ordinary(bed))
    to = @best_of(patient, choices) else continue
    @start_move(shift, patient, from.number, to.number)
    @moves_out.push(MoveOut { minute: @now, patient, from_bed: from.number, to_bed: to.number })
    return true
  }

  false
}

fn Model.send_a_cleaner(edit self) -> Bool {
  shift = @cleaners.spare_shift(@now) else return false
  in_order = @promised_beds() + @beds.sorted_by(bed => bed.since)
  bed = in_order.first_where(bed => bed.stage is :dirty) else return false
  @cleaners.job_ends[shift].push(@now + bed.clean_minutes)
  @begin(bed.number, :being_cleaned)
  true
}

fn Model.start_move(edit self, shift: Size, patient: Size, from_bed: Size, to_bed: Size) {
  @porters.job_ends[shift].push(@now + @plan.trip_minutes)
  @vacate(from_bed, patient)
  @beds[to_bed].holder = patient
  @begin(to_bed, :on_the_way)
  @patients[patient].moves += 1
}

// These are in their patients' order.
fn Model.promised_beds(self) -> List<Bed> { @waiting().filter_map(patient => @bed_of(patient)) }

// The group of the bed's holder, and whether they need isolation.
fn Model.kind_in(self, bed: Bed) -> (Int, Bool) {
  need = @need(bed.holder else panic("the bed is promised"))
  (need.group, need.is_isolated)
}

fn Model.is_unplaced_or_stranded(self, waiter: Size) -> Bool {
  bed = @bed_of(waiter) else return true
  bed.stage is :dirty and not @plan.cleaners.any(shift => shift.people > 0 and is_on(shift, @now))
}

fn Model.best_move(self, waiter: Size) -> Transfer? {
  if not @is_unplaced_or_stranded(waiter) { return none }

  held = @bed_of(waiter)
  choices = @beds.filter(from => {
    patient = from.holder else return false
    @may_move(patient, from)
      and @suits(from, waiter, leaver: patient)
      and (held is none or @has_clean_bed_beside(from))
      and not @clean_beds_elsewhere(patient, from).is_empty()
  })

  best_first = choices.sorted_by(from => {
    moves = @patients[from.holder else panic("it's occupied")].moves
    (not @has_clean_bed_beside(from), @ward_choice(waiter, from), moves)
  })

  at = try best_first.find_where(from => not @closes_too_soon(from))
  from = best_first[at]
  patient = from.holder else panic("it's occupied")
  to = @best_of(patient, @clean_beds_elsewhere(patient, from), avoided: best_first[..at])
    else panic("there's one")
  Transfer { minute: @now, patient, from_bed: from.number, to_bed: to.number, for_patient: waiter }
}

fn Model.clean_beds_elsewhere(self, patient: Size, from: Bed) -> List<Bed> {
  @suitable_beds(patient).filter(bed => bed.stage is :clean and not bed.shares_room_with(from))
}

fn Model.closes_too_soon(self, from: Bed) -> Bool {
  last = if not @has_clean_bed_beside(from) {
    max(@plan.trip_minutes, @plan.clean_minutes)
  } else if @porters.spare_count(@now) >= 2 {
    0
  } else {
    @plan.trip_minutes
  }

  for minutes_ahead in 0..=last {
    if @is_closed(from, minutes_ahead) { return true }
  }

  false
}

fn Model.has_clean_bed_beside(self, from: Bed) -> Bool {
  @beds.any(bed => bed.shares_room_with(from) and bed.stage is :clean and bed.holder is none)
}

fn Model.may_move(self, patient: Size, from: Bed) -> Bool {
  from.stage is :occupied
    and from.since < @now
    and @patients[patient].moves < @plan.move_limit
    and @patients[patient].leaves_at is some(leaves_at)
    and leaves_at > @now + @plan.trip_minutes
}

fn Model.do_minute(edit self, now: Int) {
  @now = now
  if now == 0 { @fill_starting_beds() }
  for bed in copy @beds { @do_what_is_due(bed) }
  while @promise_a_bed()
    or @make_an_exchange()
    or @send_a_porter()
    or @make_a_transfer()
    or @open_a_room()
    or @make_a_move_out()
    or @send_a_cleaner() {}
}

table stage_of(use: Use) -> Stage {
  :patient_on_the_way => :on_the_way
  :occupied           => :occupied
  :awaiting_cleaner   => :dirty
  :being_cleaned      => :being_cleaned
  else                => :clean
}

// Each bed's stage and holder in one minute of a report.
fn beds_at(report: Report, now: Int) -> List<(Stage, Size?)> {
  report.beds.map(bed => {
    spell = bed.spells.first_where(spell => now < spell.until) else panic("it's within the run")
    (stage_of(spell.use), spell.patient)
  })
}

fn compare(plan: Plan) {
  report = beds.simulate(plan)
  end = plan.hours * 60
  var model = Model.new(plan)
  for now in 0..end {
    model.do_minute(now)
    expect (plan.seed, now, beds_at(report, now))
      == (plan.seed, now, model.beds.map(bed => (bed.stage, bed.holder)))
  }

  expect report.transfers == model.transfers
  expect report.openings == model.openings and report.moves_out == model.moves_out
  for patient in model.patients {
    journey = report.journeys[patient.id]
    left = if patient.leaves_at is some(minute) and minute < end { minute } else { none }
    expect (journey.admitted, journey.left, journey.moves)
      == (patient.admitted, left, patient.moves)
  }
}

test "the simulation does what the model does, in an invented hospital" (seed: Int) {
  compare(Kind.busy_hours.plan(seed))
}

test "the simulation does what the model does, in many hospitals of every kind" {
  set_time_limit(120s)
  kind = each(Kind.all)
  for seed in 0..kind.modeled { compare(kind.plan(seed)) }
}
