// Runs a plan. Time jumps from one minute in which something can change to the next. In each, all
// that's due happens first, and then the bed team hands out beds and jobs.

part hospital/state, hospital/clock, hospital/events, hospital/records
part hospital/waiters, hospital/promises, hospital/jobs, hospital/moves, hospital/openings
part proofs/hospital

import ./board { Board, Place }
import ./discharge
import ./escalation { DueOpening }
import ./exchange
import ./lines { Want }
import ./placement { would_take }
import ./plan { Need, Period, Plan, minutes_per_hour }
import ./queue { Queue, Ticket }
import ./reasons { Demand }
import ./report { BedHistory, Hour, Journey, MoveOut, Opening, Report, Staffing, Transfer }
import ./room { Bed, Room }
import ./staff { ShiftPosition, Team }
import ./starts
import ./timeline { Timeline }
import ./transfer { Move, Stay, Timing }
import ./vacancies { Vacancies }
import ./waits { Cause, Wait }

// The plan has to be valid.
pub fn run(plan: Plan) -> Report {
  require plan.hours > 0
  proved require starts.are_valid(plan, plan.arrivals.size)
  claim result.accounts_for(plan)
  claim report.has_no_wait_for_starters(result.journeys, plan)

  var hospital = Hospital.new(plan)
  var hours = List<Hour>()
  for hour in 0..plan.hours {
    invariant hospital.has_admitted_starters()

    end = (hour + 1) * minutes_per_hour
    hospital.do_this_minute()
    hours.push(Hour { census: hospital.board.census(), waiting: hospital.waiting })
    while hospital.next_change() is some(minute) and minute < end {
      hospital.wait_until(minute)
      hospital.do_this_minute()
    }

    hospital.wait_until(end)
  }

  hospital.empty_queue()
  beds = hospital.bed_histories()
  report.add_to_hours(edit hours, beds)
  Report {
    journeys: hospital.journeys,
    beds,
    transfers: hospital.transfers,
    openings: hospital.openings,
    moves_out: hospital.moves_out,
    staffing: hospital.staffing,
    hours,
  }
}

fn Hospital.do_this_minute(edit self) {
  claim @is_settled()

  while @diary.peek() is some(due) and due.minute == @now {
    invariant @keeps_admissions_of(old self)

    event = due.event
    @diary.pop(is_sooner)
    @handle(event)
  }

  // Porters admit patients before they move any. A move may free beds for several, and whoever gets
  // a dirty bed by an exchange may find a clean one elsewhere. An opening frees beds too, and a
  // move out may let its room open for someone else.
  loop {
    invariant @keeps_admissions_of(old self)

    @promise_beds()
    if exchange.find(@board, @promised) is some((earlier, later)) {
      @exchange_promises(earlier, later)
      continue
    }

    @send_porters()
    if @next_transfer() is some((waiter, move)) {
      @make_transfer(waiter, move)
    } else if @next_opening() is some(opening) and opening.minute == @now {
      @open_room(opening.ticket, opening.place)
    } else {
      move = @next_move_out() else break
      @move_out(move)
    }
  }

  @send_cleaners()
}

// Whether the bed team has done all that it can in this minute, apart from sending cleaners.
spec fn Hospital.is_settled(self) -> Bool {
  @has_no_bed_to_offer()
    and @has_no_move_to_make()
    and @has_no_room_to_open(until: @now + 1)
    and @has_nobody_to_move_out()
}
