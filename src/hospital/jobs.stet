// Sends porters to admit patients, and cleaners to dirty beds.

part of hospital

fn Hospital.send_porters(edit self) {
  proved require @has_no_bed_to_offer() and @has_no_exchange_to_make()
  claim @has_no_bed_to_offer()

  while @porters.has_someone_spare(@now) {
    invariant @has_no_exchange_to_make()

    at = @promised.find_where(ticket => @has_clean_bed(ticket)) else return
    spec before = self
    patient = @promised.remove(at).patient

    // Nobody new is waiting, so there's still no bed to offer.
    prove every ticket: Ticket {
      if @promised.has(ticket) { before.promised.has(ticket) }
    }

    @start_trip(patient)
    minutes_left = @plan.hours * minutes_per_hour - @now
    @journeys[patient].wait.add(:trip, min(@plan.trip_minutes, minutes_left))
  }
}

// Whether no earlier arrival of the patient's group and need of isolation waits for a dirty bed on
// the ward.
spec fn Hospital.overtakes_nobody(self, ticket: Ticket, ward: Size) -> Bool {
  @plan.arrivals.get(ticket.patient)?.need is some(need) and every other in @promised {
    if other < ticket
        and @board.patients[other.patient].place is some(held)
        and @board.is_dirty(held) {
      @board.rooms[held.room].ward != ward
        or @plan.arrivals[other.patient].need.group != need.group
        or @plan.arrivals[other.patient].need.is_isolated != need.is_isolated
    }
  }
}

fn Hospital.start_trip(edit self, patient: Size) {
  // Unless it's a move, like patients get clean beds in order of arrival.
  proved require @stays.get(patient) is some(some(_))
    or (@board.patients.get(patient)?.place is some(place)
      and @overtakes_nobody(@ticket(patient), @board.rooms[place.room].ward))

  claim every id, other in @board.patients { other.place == (old @board).patients[id].place }
  claim every other: Size {
    every place: Place {
      @board.could_have(other, place) == (old @board).could_have(other, place)
    }
  }

  claim every place: Place {
    @board.is_dirty(place) == (old @board).is_dirty(place)
      and @board.is_clean(place)
        == ((old @board).is_clean(place) and place != @board.patients[patient].place)
  }

  claim every place: Place {
    if @board.has_bed(place) {
      if place == @board.patients[patient].place {
        @board.bed(place).stage is :patient_on_the_way
      } else {
        @board.bed(place) == (old @board).bed(place)
      }
    }
  }

  @board.set_off(patient)
  shift = @porters.start_job(@now)
  @schedule(@now + @plan.trip_minutes, :end_of_trip(patient, shift))
}

data CleaningJob { dirty_since: Int, place: Place, minutes: Int }

fn Hospital.send_cleaners(edit self) {
  proved require @is_settled()
  claim @is_settled()

  while @cleaners.has_someone_spare(@now) {
    invariant @is_settled()

    at = @first_promised_job() else @oldest_job() else return
    job = @cleaning_jobs.swap_remove(at)
    @board.start_cleaning(job.place)
    shift = @cleaners.start_job(@now)
    @schedule(@now + job.minutes, :end_of_cleaning(job.place, shift))
  }
}

// The job whose bed is promised to the earliest arrival, if any job's bed is promised.
fn Hospital.first_promised_job(self) -> Size? {
  var first: (Ticket, Size)? = none
  for at, job in @cleaning_jobs {
    guest = @board.bed(job.place).holder else continue
    ticket = @ticket(guest.patient)
    if first is some((earliest, _)) and earliest < ticket { continue }
    first = (ticket, at)
  }

  first?.1
}

// The job whose bed has been dirty longest. A tie goes to the first bed in the plan.
fn Hospital.oldest_job(self) -> Size? {
  @cleaning_jobs.find_min_by(job => (job.dirty_since, job.place))
}
