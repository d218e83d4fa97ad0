// Small plans for tests to start from, and ways to read what came of them.

import ./hospital
import ./plan { Arrival, Escalation, Need, Period, Plan, RoomPlan, Shift, StartingBed, Ward }
import ./timeline { Use }
import ./waits { Cause }

pub const women = 0
pub const men = 1

pub fn all_day(people: Int) -> List<Shift> { [Shift { start: 0, minutes: 1440, people }] }

pub fn one_person(start: Int, minutes: Int) -> Shift { Shift { start, minutes, people: 1 } }

// A ward with a one-group room of each size.
pub fn ward_of(sizes: [Int]) -> Ward { Ward { rooms: sizes.map(beds => RoomPlan { beds }) } }

// A bay, and then a single that's kept for women. A woman who is alone in the bay keeps a man out
// of the ward, unless she's moved.
pub fn bay_and_womens_single(bay_beds: Int = 2) -> Ward {
  Ward { rooms: [RoomPlan { beds: bay_beds }, RoomPlan { beds: 1, restriction: :only(women) }] }
}

pub fn escalation_room(beds: Int, trigger: Int = 240, length: Int = 720) -> RoomPlan {
  RoomPlan { beds, escalation: Escalation { trigger, length } }
}

// A patient for the first ward, who by default stays for longer than the run.
pub fn patient(
  minute: Int,
  group: Int = women,
  care_minutes: Int = 9_999,
  wards: [Int] = [0],
  is_isolated: Bool = false,
) -> Arrival {
  Arrival { minute, need: Need { wards: copy wards, group, is_isolated }, care_minutes }
}

// The same patient, who is already in this bed when the run starts.
pub fn in_bed(take arrival: Arrival, ward: Int, room: Int, bed: Int) -> Arrival {
  Arrival { ..arrival, starting_bed: StartingBed { ward, room, bed } }
}

// A day with one cleaner and one porter.
pub fn one_day(wards: [Ward], arrivals: [Arrival]) -> Plan {
  Plan {
    hours: 24,
    wards: copy wards,
    arrivals: copy arrivals,
    cleaners: all_day(1),
    porters: all_day(1),
    clean_minutes: 30,
    deep_clean_minutes: 90,
    trip_minutes: 10,
    move_limit: 1,
  }
}

// Two days on a ward with a single room, and then an escalation bay of two.
pub fn with_spare_bay(arrivals: [Arrival]) -> Plan {
  ward = Ward { rooms: [RoomPlan { beds: 1 }, escalation_room(2)] }
  Plan { ..one_day([ward], arrivals), hours: 48 }
}

// The same plan, with one more closure of its first room.
pub fn with_closure(take plan: Plan, from: Int, until: Int) -> Plan {
  plan.wards[0].rooms[0].closures.push(Period { from, until })
  plan
}

// When each patient reached their first bed.
pub fn admissions(plan: Plan) -> List<Int?> {
  hospital.run(plan).journeys.map(journey => journey.admitted)
}

// The causes that a patient waited for, with their minutes.
pub fn wait_of(plan: Plan, id: Size) -> List<(Cause, Int)> {
  wait = hospital.run(plan).journeys[id].wait
  Cause.all.map(cause => (cause, wait.minutes[Int(cause)])).filter(((_, minutes)) => minutes > 0)
}

// When each of a bed's spells began, and its use.
pub fn uses(plan: Plan, bed: Size) -> List<(Int, Use)> {
  hospital.run(plan).beds[bed].spells.map(spell => (spell.from, spell.use))
}
