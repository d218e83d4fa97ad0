// What one bed was doing in each minute of a run.

// That a bed was occupied, or else the reason that it wasn't.
pub type Use =
  | occupied
  // It was dirty, and no cleaner was spare.
  | awaiting_cleaner
  | being_cleaned
  // It was clean and promised, and no porter was spare.
  | awaiting_porter
  | patient_on_the_way
  | closed
  // The next five are for a free bed, which gets the first that applies. Nobody needed a clean bed.
  | no_demand
  // Nobody who needed one could be cared for on this ward.
  | wrong_ward
  // An isolated patient had the room.
  | blocked_by_isolation
  // Only isolated patients needed this ward, and someone else had a bed in the room.
  | not_private
  // The room was kept for another group, by its restriction or by who had a bed in it.
  | other_group
  // Its escalation room was stood down, and not in a closure. The census counts it as closed.
  | stood_down

// The minutes from `from` up to, but not including, `until`.
pub data Spell {
  from: Int,
  until: Int,
  use: Use,
  // Who was in the bed, or had been promised it.
  patient: Size?,
}

// Whether the spells follow each other from minute 0 to `end`, so that each minute is in just one.
pub spec fn covers(spells: [Spell], end: Int) -> Bool {
  (if spells.size == 0 {
    end == 0
  } else {
    spells[0].from == 0 and spells[spells.size - 1].until == end
  })
    and every spell in spells { spell.from < spell.until }
    and every i in 1..spells.size { spells[i].from == spells[i - 1].until }
}

pub type Timeline { pub readonly spells: List<Spell> = [], pub readonly end: Int = 0 }
  claim covers(@spells, @end)

pub fn Timeline.new() -> Timeline { Timeline {} }

// Records what the bed did from the timeline's end up to the minute `until`.
pub fn Timeline.extend(edit self, until: Int, use: Use, patient: Size?) {
  require until > @end
  claim @end == until

  if edit @spells.last() is some(last) and last.use == use and last.patient == patient {
    last.until = until
  } else {
    @spells.push(Spell { from: @end, until, use, patient })
  }

  @end = until
}
