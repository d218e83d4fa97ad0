// Small hospitals that are made up from a seed.

import random { Rng }

import /src/plan {
  Arrival, Escalation, Habit, Need, Period, Plan, Restriction, RoomPlan, Shift, StartingBed, Ward,
}

// The audit and the model each try every kind, with this many seeds, counting from 0.
pub table Kind         | audited: Int | modeled: Int {
  busy_hours           | 2000         | 2000
  many_moves           | 1000         | 1000
  rush                 | 1000         | 1000
  dirty_beds           | 1000         | 1000
  closing_rooms        | 1000         | 1000
  escalation           | 2000         | 2000
  starts               | 2000         | 2000
  days                 | 30           | 100
  days_with_escalation | 30           | 30
  days_with_starts     | 30           | 30
}

pub fn Kind.plan(self, seed: Int) -> Plan {
  match self {
    :busy_hours => plan_of_busy_hours(seed)
    :many_moves => plan_with_many_moves(seed)
    :rush => plan_in_a_rush(seed)
    :dirty_beds => plan_with_dirty_beds(seed)
    :closing_rooms => plan_with_closing_rooms(seed)
    :escalation => plan_with_escalation(seed)
    :starts => plan_with_starts(seed)
    :days => plan_over_days(seed)
    :days_with_escalation => with_escalation(plan_over_days(seed))
    :days_with_starts => with_starts(plan_over_days(seed))
  }
}

// A function that reshapes another's plan draws from its own stream of the seed. Otherwise it would
// get the very numbers that made the plan, and its choices would be tied to those.
const dirty_beds_stream = 1
const escalation_stream = 2
const starts_stream = 3
const closing_rooms_stream = 4

const hours = 5
const minutes = hours * 60

// A few busy hours, with many ties and shortages.
fn plan_of_busy_hours(seed: Int) -> Plan {
  var rng = random.new(seed)
  wards = List.filled_by(rng.between(1, 3), _ => ward(edit rng))
  Plan {
    hours,
    arrivals: List.filled_by(rng.below(40), _ => arrival(edit rng, wards.size)),
    wards,
    cleaners: shifts(edit rng),
    porters: shifts(edit rng),
    clean_minutes: rng.between(1, 15),
    deep_clean_minutes: rng.between(1, 40),
    trip_minutes: rng.between(1, 10),
    move_limit: rng.below(3),
    seed,
  }
}

// Small rooms, spare porters and patients who could be on any ward, until others come who can't.
// There's often a choice of moves.
fn plan_with_many_moves(seed: Int) -> Plan {
  var rng = random.new(seed)
  wards = List.filled_by(4, _ => Ward { rooms: List.filled_by(3, _ => room(edit rng)) })
  arrivals = List.filled_by(40, _ => {
    var patient = arrival(edit rng, wards.size)
    if rng.chance(0.4) { patient.need.wards = rng.sample([0, 1, 2, 3], 4) }
    patient.minute /= 2
    patient
  })

  porters = [Shift { start: 0, minutes: 1440, people: 3 }]
  Plan {
    ..plan_of_busy_hours(seed),
    wards,
    arrivals,
    porters,
    hours: 3,
    move_limit: rng.between(1, 3),
  }
}

// One hour in which every job, stay and closure is short, so that many begin and end together.
fn plan_in_a_rush(seed: Int) -> Plan {
  var rng = random.new(seed)
  wards = List.filled_by(rng.between(1, 5), _ => Ward {
    rooms: List.filled_by(rng.below(4), _ => room_that_often_closes(edit rng)),
  })

  arrivals = List.filled_by(rng.below(90), _ => Arrival {
    ..arrival(edit rng, wards.size),
    minute: rng.below(62),
    care_minutes: rng.between(1, 25),
  })

  Plan {
    hours: 1,
    wards,
    arrivals,
    cleaners: short_shifts(edit rng),
    porters: short_shifts(edit rng),
    clean_minutes: rng.between(1, 3),
    deep_clean_minutes: rng.between(1, 6),
    trip_minutes: rng.between(1, 3),
    move_limit: rng.below(9),
    seed,
  }
}

fn room_that_often_closes(edit rng: Rng) -> RoomPlan {
  closures = List.filled_by(rng.below(2) * rng.below(8), _ => {
    from = rng.below(62)
    Period { from, until: from + rng.below(6) }
  })

  RoomPlan { ..room(edit rng), beds: 1 + rng.below(2) * rng.below(6), closures }
}

fn short_shifts(edit rng: Rng) -> List<Shift> {
  List.filled_by(rng.below(9), _ => {
    start = rng.between(-5, 60).floor_mod(1440)
    Shift { start, minutes: rng.between(1, 40), people: rng.below(5) }
  })
}

// Nine quiet days, so that shifts come round again, and patients wait for next week's rounds.
fn plan_over_days(seed: Int) -> Plan {
  pace = 43

  var plan = plan_of_busy_hours(seed)
  plan.hours *= pace
  for edit ward in plan.wards {
    ward.habit.rounds = ward.habit.rounds.map(round => round * pace % (7 * 1440))
    for edit room in ward.rooms {
      room.closures = room.closures.map(closure => Period {
        from: closure.from * pace,
        until: closure.until * pace,
      })
    }
  }

  for edit arrival in plan.arrivals {
    arrival.minute *= pace
    arrival.care_minutes *= pace / 2
  }

  plan.cleaners = plan.cleaners.map(shift => spread_over_day(shift))
  plan.porters = plan.porters.map(shift => spread_over_day(shift))
  plan.clean_minutes *= 5

  // Some of these last until the cleaner's next shift.
  plan.deep_clean_minutes *= pace
  plan
}

fn spread_over_day(shift: Shift) -> Shift {
  Shift { ..shift, start: shift.start * 7 % 1440, minutes: min(shift.minutes * 7, 1440) }
}

fn ward(edit rng: Rng) -> Ward {
  rooms = List.filled_by(rng.below(5), _ => room(edit rng))
  rounds = List.filled_by(rng.below(2) * 4, _ => rng.below(minutes))
  Ward { rooms, habit: Habit { rounds, delays: List.filled_by(rng.below(3), _ => rng.below(20)) } }
}

fn room(edit rng: Rng) -> RoomPlan {
  restriction: Restriction = match rng.below(5) {
    0 => :mixed
    1 => :only(rng.below(2))
    else => :one_group
  }

  closures = List.filled_by(max(rng.between(-3, 2), 0), _ => {
    from = time(edit rng)
    Period { from, until: from + 5 * rng.below(20) }
  })

  RoomPlan { beds: rng.between(1, 3), restriction, closures }
}

fn arrival(edit rng: Rng, ward_count: Size) -> Arrival {
  wards = List.filled_by(rng.between(1, 3), _ => rng.below(ward_count))
  need = Need { wards, group: rng.below(5) / 2, is_isolated: rng.chance(0.2) }
  Arrival { minute: time(edit rng), need, care_minutes: rng.between(1, 150) }
}

fn shifts(edit rng: Rng) -> List<Shift> {
  if rng.chance(0.5) {
    return [Shift { start: 0, minutes: 1440, people: rng.between(1, 3) }]
  }

  List.filled_by(rng.below(5), _ => {
    start = (time(edit rng) - 60).floor_mod(1440)
    Shift { start, minutes: rng.between(1, 200), people: rng.below(3) }
  })
}

// A few are after the end of the run.
fn time(edit rng: Rng) -> Int { 5 * rng.below(minutes / 5 + 3) }

// Few cleaners, who come and go, so that many are stranded or exchange promises.
fn plan_with_dirty_beds(seed: Int) -> Plan {
  var rng = random.stream(seed, dirty_beds_stream)
  var plan = plan_with_many_moves(seed)
  plan.cleaners = List.filled_by(rng.between(1, 6), _ => Shift {
    start: rng.below(180),
    minutes: rng.between(1, 20),
    people: rng.below(4),
  })

  plan.porters[0].people = rng.between(1, 3)
  for edit patient in plan.arrivals {
    if rng.chance(0.6) { patient.care_minutes = rng.between(1, 10) }
  }

  plan
}

// A choice of moves, from rooms that often close. The number of spare porters keeps changing, and
// some hospitals have escalation rooms.
fn plan_with_closing_rooms(seed: Int) -> Plan {
  var rng = random.stream(seed, closing_rooms_stream)
  var plan = plan_with_many_moves(seed)
  for edit ward in plan.wards {
    for edit room in ward.rooms {
      room.closures = List.filled_by(rng.below(9), _ => {
        from = rng.below(200)
        Period { from, until: from + rng.below(8) }
      })
    }
  }

  plan.porters[0].people = rng.between(1, 2)
  for _ in 0..rng.below(6) {
    plan.porters.push(Shift {
      start: rng.below(180),
      minutes: rng.between(1, 60),
      people: rng.below(3),
    })
  }

  if rng.chance(0.25) { with_escalation(plan) } else { plan }
}

// One of the short plans above.
fn short_plan(seed: Int) -> Plan {
  match seed.floor_mod(4) {
    0 => plan_of_busy_hours(seed)
    1 => plan_with_many_moves(seed)
    2 => plan_in_a_rush(seed)
    else => plan_with_dirty_beds(seed)
  }
}

fn plan_with_escalation(seed: Int) -> Plan { with_escalation(short_plan(seed)) }

// Makes some of the rooms escalation rooms. Their times are in proportion to the run, and some are
// as short as they can be.
fn with_escalation(take plan: Plan) -> Plan {
  var rng = random.stream(plan.seed, escalation_stream)
  share = 0.2 * F64(rng.between(1, 3))
  hours_run = plan.hours
  for edit ward in plan.wards {
    for edit room in ward.rooms {
      if not rng.chance(share) { continue }
      room.escalation = Escalation {
        trigger: rng.below(3) * rng.below(6 * hours_run),
        length: 1 + rng.below(4) * rng.below(8 * hours_run),
      }
    }
  }

  plan
}

// One of the short plans above, with or without escalation rooms, whose beds aren't all empty.
fn plan_with_starts(seed: Int) -> Plan {
  plan = if seed.floor_mod(8) < 4 { short_plan(seed) } else { plan_with_escalation(seed) }
  with_starts(plan)
}

// Starts patients in some or all of the ordinary rooms' beds, and lists them among the arrivals at
// random. Some of those rooms are closed at minute 0, and some of those arrivals come then.
fn with_starts(take plan: Plan) -> Plan {
  var rng = random.stream(plan.seed, starts_stream)
  for edit patient in plan.arrivals {
    if rng.chance(0.15) { patient.minute = 0 }
  }

  share = 0.25 * F64(rng.between(1, 4))
  var starters = List<Arrival>()
  for w, ward in plan.wards {
    for r, room in ward.rooms {
      if room.escalation is not none { continue }

      usual_group = if room.restriction is :only(group) { group } else { rng.below(2) }
      beds = List.filled_by(room.beds, bed => bed).filter(_ => rng.chance(share))
      for bed in beds {
        var patient = arrival(edit rng, plan.wards.size)
        patient.need.wards.insert(rng.below(patient.need.wards.size + 1), w)
        if room.restriction is not :mixed { patient.need.group = usual_group }
        if beds.size > 1 { patient.need.is_isolated = false }
        starters.push(Arrival {
          minute: 0,
          need: patient.need,
          care_minutes: 1 + rng.below(4) * rng.below(20 * plan.hours),
          starting_bed: StartingBed { ward: w, room: r, bed },
        })
      }
    }
  }

  for starter in starters {
    plan.arrivals.insert(rng.below(plan.arrivals.size + 1), starter)
  }

  for edit ward in plan.wards {
    for edit room in ward.rooms {
      if rng.chance(0.1) {
        room.closures.push(Period { from: 0, until: rng.between(1, 60) })
      }
    }
  }

  plan
}
