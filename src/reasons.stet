// Says why a bed isn't in use.

import ./plan { Need }
import ./room { Bed, Room }
import ./timeline { Use }

type Wanted = by_nobody | only_for_isolation | for_sharing

// Where beds are wanted, by the patients who haven't been promised a clean one.
pub type Demand { is_anyone_waiting: Bool = false, wards: List<Wanted> }

pub fn Demand.new(ward_count: Size) -> Demand {
  Demand { wards: List.filled(ward_count, Wanted.by_nobody) }
}

pub fn Demand.add(edit self, ward: Int, is_isolated: Bool) {
  @is_anyone_waiting = true
  if @wards[ward] is :for_sharing { return }
  @wards[ward] = if is_isolated { :only_for_isolation } else { :for_sharing }
}

// This is right only once every bed and job that can be handed out has been.
pub fn use_of(room: Room, bed: Bed, demand: Demand) -> Use {
  match bed.stage {
    :occupied => :occupied
    :awaiting_cleaner => :awaiting_cleaner
    :being_cleaned => :being_cleaned
    :patient_on_the_way => :patient_on_the_way
    :clean if bed.holder is not none => :awaiting_porter
    :clean if room.is_closed => :closed
    :clean if room.is_stood_down => :stood_down
    :clean => why_free(room, demand)
  }
}

fn why_free(room: Room, demand: Demand) -> Use {
  if not demand.is_anyone_waiting { return :no_demand }
  wanted = demand.wards[room.ward]
  if wanted is :by_nobody { return :wrong_ward }

  // An isolated patient would be the only one here, so any of the room's patients will do.
  guest = room.beds.first_where(bed => bed.holder is not none)?.holder else return :other_group
  if guest.is_isolated { return :blocked_by_isolation }
  if wanted is :only_for_isolation { :not_private } else { :other_group }
}
