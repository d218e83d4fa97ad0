// Promises vacant beds to those who are waiting, and exchanges promises.

part of hospital

// Whether the bed suits the patient, who is waiting for one, or for a clean one in place of theirs.
spec fn Hospital.could_offer(self, ticket: Ticket, place: Place) -> Bool {
  @board.could_have(ticket.patient, place) and match @board.patients[ticket.patient].place {
    none => @is_queuing(ticket)
    some(held) => @promised.has(ticket) and @board.is_dirty(held) and @board.is_clean(place)
  }
}

// Whether nobody in the queue who came before this patient could have the bed.
spec fn Hospital.is_first_for(self, ticket: Ticket, place: Place) -> Bool {
  every other: Ticket {
    if @is_queuing(other) and @board.could_have(other.patient, place) { ticket <= other }
  }
}

// Nobody waits for a bed while one that suits them is free.
spec fn Hospital.has_no_bed_to_offer(self) -> Bool {
  every ticket: Ticket {
    every place: Place { not @could_offer(ticket, place) }
  }
}

// A bed that's given up may suit someone who was passed over, so each promise starts a new search.
fn Hospital.promise_beds(edit self) {
  claim @has_no_bed_to_offer()

  while @next_promise() is some((ticket, place)) { @promise(ticket, place) }
}

// The longest waiter who can be given a bed, or a clean bed in place of a dirty one.
fn Hospital.next_promise(self) -> (Ticket, Place)? {
  claim if result is some((ticket, place)) {
    is_true_turn(ticket, @plan) and @board.could_have(ticket.patient, place)
  }

  claim every other: Ticket {
    every place: Place {
      if @could_offer(other, place) { result is some((ticket, _)) and ticket <= other }
    }
  }

  fronts = @fronts()
  with_dirty_beds = @promised_dirty_beds()
  if fronts.is_empty() and with_dirty_beds.is_empty() { return none }

  vacancies = Vacancies.new(@board)
  offer = placement.first_served(@board, vacancies, fronts, must_be_clean: false)
  swap = placement.first_served(@board, vacancies, with_dirty_beds, must_be_clean: true)

  prove every other: Ticket {
    every place: Place {
      if @could_offer(other, place) and not @is_queuing(other) {
        swap is some((ticket, _)) and ticket <= other
      }
    }
  }

  (swapper, _) = swap else return offer
  if offer is some((ticket, _)) and ticket < swapper { offer } else { swap }
}

// The patient has to be in the queue, or else hold a promise, which this replaces.
fn Hospital.promise(edit self, ticket: Ticket, place: Place) {
  proved require is_true_turn(ticket, @plan) and @board.could_have(ticket.patient, place)

  // Nobody jumps the queue, even for a place that a move has freed.
  proved require @is_first_for(ticket, place)

  claim @board.patients[ticket.patient].place == place
  claim every id, other in @board.patients {
    id == ticket.patient or other.place == (old @board).patients[id].place
  }

  if @board.patients[ticket.patient].place is none {
    @leave_queue(ticket)
    @promised.insert(@promised.partition_point(other => other < ticket), ticket)
  } else {
    @board.withdraw_promise(ticket.patient)
  }

  // allow(slow-guard): It looks at one patient's wards, and is what keeps them off any other.
  @board.promise(ticket.patient, place)
}

spec fn Hospital.has_no_exchange_to_make(self) -> Bool {
  every earlier in @promised {
    every later in @promised { not exchange.is_due(@board, earlier, later) }
  }
}

fn Hospital.exchange_promises(edit self, earlier: Ticket, later: Ticket) {
  proved require @promised.has(earlier)
    and @promised.has(later)
    and exchange.is_due(@board, earlier, later)
  proved require @has_no_bed_to_offer()

  // Each gets the other's bed. Nobody is left without one, and nobody's move is used up.
  claim @board.patients[earlier.patient].place == (old @board).patients[later.patient].place
  claim @board.patients[later.patient].place == (old @board).patients[earlier.patient].place
  claim @board.has_a_bed_for_all_in(old @board)
  claim every id, patient in @board.patients { patient.trips == (old @board).patients[id].trips }

  dirty = @board.place_of(earlier.patient)
  clean = @board.place_of(later.patient)
  @board.withdraw_promise(earlier.patient)
  @board.withdraw_promise(later.patient)

  // allow(slow-guard): It looks at one patient's wards, and is what keeps them off any other.
  @board.promise(earlier.patient, clean)

  // allow(slow-guard): So does this.
  @board.promise(later.patient, dirty)
}
