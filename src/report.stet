// What the caller gets back. Times are minutes from the start of the run.

import ./board { Census }
import ./plan { Period, Plan, minutes_per_hour }
import ./timeline { Spell, Use }
import ./waits { Wait }

// What happened to one patient. A time is none if the run ended first.
pub data Journey {
  // Every minute from their arrival to their first bed, or to the end of the run.
  wait: Wait = Wait {},
  // When they reached their first bed.
  admitted: Int? = none,
  // When they went home.
  left: Int? = none,
  // How often they were moved from one bed to another, by a transfer or a move out.
  moves: Size = 0,
}

// A move that freed a place for `for_patient`. Its beds are positions in the report's `beds`.
pub data Transfer { minute: Int, patient: Size, from_bed: Size, to_bed: Size, for_patient: Size }

// An escalation room, by its positions in the plan, was opened for `patient`.
pub data Opening { minute: Int, ward: Size, room: Size, patient: Size }

// A move from a stood-down room to an ordinary one. Its beds are positions in the report's `beds`.
pub data MoveOut { minute: Int, patient: Size, from_bed: Size, to_bed: Size }

// An escalation room, by its positions in the plan. It's staffed while it hasn't stood down, or has
// anyone in it or on their way to it.
pub data Staffing {
  ward: Size,
  room: Size,
  // How long it was staffed, in all.
  minutes: Int = 0,
  // When that was, in order. No two of these touch.
  periods: List<Period> = [],
}

// The period has to come after all those that were added before.
pub fn Staffing.add(edit self, period: Period) {
  @minutes += period.until - period.from
  if edit @periods.last() is some(last) and last.until == period.from {
    last.until = period.until
  } else {
    @periods.push(period)
  }
}

// A bed, by its positions in the plan, and what it did in every minute of the run.
pub data BedHistory { ward: Size, room: Size, bed: Size, spells: List<Spell> }

pub data Hour {
  // The beds in the hour's first minute.
  census: Census,
  // How many patients had arrived by then, and not yet reached a bed.
  waiting: Int,
  // The minutes that all the beds spent on each Use in the hour, by its position.
  bed_minutes: [Int; Use.all.size] = [0; Use.all.size],
}

pub data Report {
  // One for each of the plan's arrivals, in the same order.
  journeys: List<Journey>,
  // One for each bed, in the plan's order.
  beds: List<BedHistory>,
  // In the order that they began.
  transfers: List<Transfer>,
  // In order.
  openings: List<Opening>,
  // In the order that they began. These aren't among the transfers.
  moves_out: List<MoveOut>,
  // One for each escalation room, in the plan's order.
  staffing: List<Staffing>,
  // One for each hour of the run.
  hours: List<Hour>,
}

// Whether each hour's census adds up to the plan's beds, and each of those beds has just one use in
// each minute of the run.
pub spec fn Report.accounts_for(self, plan: Plan) -> Bool {
  @hours.size == plan.hours
    and @beds.size == plan.bed_count()
    and every hour in @hours { hour.census.total() == plan.bed_count() }
    and every bed in @beds { timeline.covers(bed.spells, plan.hours * 60) }
}

// Whether each patient who starts in a bed was admitted at minute 0, and waited for no cause.
pub spec fn has_no_wait_for_starters(journeys: [Journey], plan: Plan) -> Bool {
  journeys.size == plan.arrivals.size and every id, journey in journeys {
    if plan.starts_in_bed(id) { journey.admitted == 0 and journey.wait == Wait {} }
  }
}

// Fills in each hour's `bed_minutes`.
pub fn add_to_hours(edit hours: [Hour], beds: [BedHistory]) {
  claim every i in 0..hours.size { hours[i].census == (old hours)[i].census }

  for bed in beds {
    for spell in bed.spells { add_spell(edit hours, spell) }
  }
}

// Shares a spell's minutes among the hours that it overlaps.
fn add_spell(edit hours: [Hour], spell: Spell) {
  claim every i in 0..hours.size { hours[i].census == (old hours)[i].census }

  for hour in spell.from / minutes_per_hour..spell.until.ceil_div(minutes_per_hour) {
    start = hour * minutes_per_hour
    overlap = min(spell.until, start + minutes_per_hour) - max(spell.from, start)
    hours[hour].bed_minutes[Int(spell.use)] += overlap
  }
}
