// Moves patients from bed to bed, by a transfer or out of a stood-down room.

part of hospital

// The timing of a move that starts now.
spec fn Hospital.timing(self) -> Timing {
  Timing {
    start: @now,
    trip_minutes: @plan.trip_minutes,
    clean_minutes: @plan.clean_minutes,
    has_second_porter: @porters.could_start_two_jobs(@now),
    stays: @stays,
  }
}

fn Hospital.move_timing(self) -> Timing {
  claim identical(result, @timing())

  Timing {
    start: @now,
    trip_minutes: @plan.trip_minutes,
    clean_minutes: @plan.clean_minutes,
    has_second_porter: @porters.has_two_spare(@now),
    stays: @stays,
  }
}

// The patient leaves their bed to be cleaned, and a porter sets off with them for the other.
fn Hospital.start_move(edit self, move: Move) {
  proved require move.is_allowed(@board, @timing())
  claim has_begun(move, old @board, @board)

  @leave_bed(move.patient)

  // allow(slow-guard): It looks at one patient's wards, and is what keeps them off any other.
  @board.promise(move.patient, move.to)
  @start_trip(move.patient)
  @journeys[move.patient].moves += 1
}

// Whether the move would free a place for this patient, and a porter could make it now.
spec fn Hospital.could_move_for(self, ticket: Ticket, move: Move) -> Bool {
  @awaits_move(ticket)
    and @porters.could_start_job(@now)
    and move.helps(@board, @timing(), ticket.patient)
}

// Nobody waits for a bed while one move by a spare porter would free one.
spec fn Hospital.has_no_move_to_make(self) -> Bool {
  every ticket: Ticket {
    every move: Move { not @could_move_for(ticket, move) }
  }
}

// The longest waiter for whom one move would free a place, if a porter is spare to make it.
fn Hospital.next_transfer(self) -> (Size, Move)? {
  claim if result is some((waiter, move)) {
    move.helps(@board, @timing(), waiter) and @awaits_move(@ticket(waiter))
  }

  // If a porter is spare, nobody whom a move would help is passed over for a later arrival.
  claim every other: Ticket {
    every move: Move {
      if @could_move_for(other, move) { result is some((waiter, _)) and @ticket(waiter) <= other }
    }
  }

  if not @porters.has_someone_spare(@now) { return none }
  turns = @turns_for_moves()
  waiters = turns.map(ticket => ticket.patient)
  prove every i in 0..turns.size { @ticket(waiters[i]) == turns[i] and @awaits_move(turns[i]) }

  prove every other: Ticket {
    every move: Move {
      if @awaits_move(other) and move.helps(@board, @timing(), other.patient) {
        any i in 0..turns.size {
          turns[i] <= other and move.helps(@board, @timing(), waiters[i])
        }
      }
    }
  }

  if turns.is_empty() { return none }
  found = transfer.find(@board, Vacancies.new(@board), waiters, @move_timing())

  // The turns are in order, so the first who is helped is the earliest.
  prove every i in 0..turns.size {
    if found is some((waiter, _)) and waiters[..i + 1].has(waiter) { @ticket(waiter) <= turns[i] }
  }

  found
}

// The freed place is promised at once, so that nobody else can take it and waste the move.
fn Hospital.make_transfer(edit self, waiter: Size, move: Move) {
  proved require move.helps(@board, @timing(), waiter)
  proved require @awaits_move(@ticket(waiter)) and @has_no_bed_to_offer()

  // The move would help nobody who awaits one and came earlier.
  proved require every other: Ticket {
    if @awaits_move(other) and move.helps(@board, @timing(), other.patient) {
      @ticket(waiter) <= other
    }
  }

  // The move was needed, and it worked: the waiter gets a bed in the room that was left.
  claim @board.patients[waiter].place is some(freed) and freed.room == move.from.room
  claim @board.patients[move.patient].place == move.to

  // Nobody is left without a bed, and a waiter who gives one up gets a clean one.
  claim @board.has_a_bed_for_all_in(old @board)
  claim if (old @board).patients[waiter].place is not none {
    @board.patients[waiter].place is some(freed) and @board.is_clean(freed)
  }

  spec before = self
  @start_move(move)
  proof move_frees_a_place(before.board, @board, move, before.timing(), @ticket(waiter))

  place =
    placement.best_bed(@board, Vacancies.new(@board), waiter) else panic("the move freed a place")
  @promise(@ticket(waiter), place)
  @transfers.push(Transfer {
    minute: @now,
    patient: move.patient,
    from_bed: @board.bed_number(move.from),
    to_bed: @board.bed_number(move.to),
    for_patient: waiter,
  })
}

// Whether the move is out of a stood-down room, and a porter could make it now.
spec fn Hospital.could_move_out(self, move: Move) -> Bool {
  @porters.could_start_job(@now) and escalation.is_move_out(move, @board, @timing())
}

spec fn Hospital.has_nobody_to_move_out(self) -> Bool {
  every move: Move { not @could_move_out(move) }
}

// The earliest arrival who can be moved out of a stood-down room, if a porter is spare to do it.
fn Hospital.next_move_out(self) -> Move? {
  claim if result is some(move) { escalation.is_move_out(move, @board, @timing()) }
  claim every other: Move {
    if @could_move_out(other) {
      result is some(move) and @ticket(move.patient) <= @ticket(other.patient)
    }
  }

  tickets = escalation.left_behind(@board).map(patient => @ticket(patient))
  if tickets.is_empty() or not @porters.has_someone_spare(@now) { return none }
  (_, move) = try escalation.first_move_out(@board, Vacancies.new(@board), tickets, @move_timing())
  move
}

fn Hospital.move_out(edit self, move: Move) {
  proved require escalation.is_move_out(move, @board, @timing())

  // It takes no bed that someone is waiting for, and no porter who could make a transfer.
  proved require @has_no_bed_to_offer()
    and @has_no_move_to_make()
    and @has_no_room_to_open(until: @now + 1)

  claim @board.patients[move.patient].place == move.to
  claim @board.has_a_bed_for_all_in(old @board)

  @start_move(move)
  @moves_out.push(MoveOut {
    minute: @now,
    patient: move.patient,
    from_bed: @board.bed_number(move.from),
    to_bed: @board.bed_number(move.to),
  })
}
