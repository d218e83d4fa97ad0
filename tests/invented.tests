// Small, busy hospitals that are made up from a seed, with many ties and shortages.

import random { Rng }

import /src/plan { Arrival, Habit, Need, Period, Plan, Restriction, RoomPlan, Shift, Ward }

const hours = 5
const minutes = hours * 60

pub fn plan_from(seed: Int) -> Plan {
  var rng = random.new(seed)
  wards = List.filled_by(rng.between(1, 3), _ => ward(edit rng))
  Plan {
    hours,
    arrivals: List.filled_by(rng.below(40), _ => arrival(edit rng, wards.size)),
    wards,
    cleaners: shifts(edit rng),
    porters: shifts(edit rng),
    clean_minutes: rng.between(1, 15),
    deep_clean_minutes: rng.between(1, 40),
    trip_minutes: rng.between(1, 10),
    move_limit: rng.below(3),
    seed,
  }
}

fn ward(edit rng: Rng) -> Ward {
  rooms = List.filled_by(rng.below(5), _ => room(edit rng))
  rounds = List.filled_by(rng.below(2) * 4, _ => rng.below(minutes))
  Ward { rooms, habit: Habit { rounds, delays: List.filled_by(rng.below(3), _ => rng.below(20)) } }
}

fn room(edit rng: Rng) -> RoomPlan {
  restriction: Restriction = match rng.below(5) {
    0 => :mixed
    1 => :only(rng.below(2))
    else => :one_group
  }

  closures = List.filled_by(max(rng.between(-3, 2), 0), _ => {
    from = time(edit rng)
    Period { from, until: from + 5 * rng.below(20) }
  })

  RoomPlan { beds: rng.between(1, 3), restriction, closures }
}

fn arrival(edit rng: Rng, ward_count: Size) -> Arrival {
  wards = List.filled_by(rng.between(1, 3), _ => rng.below(ward_count))
  need = Need { wards, group: rng.below(5) / 2, is_isolated: rng.chance(0.2) }
  Arrival { minute: time(edit rng), need, care_minutes: rng.between(1, 150) }
}

fn shifts(edit rng: Rng) -> List<Shift> {
  if rng.chance(0.5) {
    return [Shift { start: 0, minutes: 1440, people: rng.between(1, 3) }]
  }

  List.filled_by(rng.below(5), _ => {
    start = (time(edit rng) - 60).floor_mod(1440)
    Shift { start, minutes: rng.between(1, 200), people: rng.below(3) }
  })
}

// A few are after the end of the run.
fn time(edit rng: Rng) -> Int { 5 * rng.below(minutes / 5 + 3) }
