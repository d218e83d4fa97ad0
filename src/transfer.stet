// Finds one move that would free a place for a patient whom no vacancy suits, or a clean bed for
// one who was promised a dirty one.

part proofs/transfer

import ./board { Board, Place }
import ./movers { Mover, Movers }
import ./placement
import ./vacancies { Vacancies }

pub data Move { patient: Size, from: Place, to: Place }

pub data Stay { in_bed_since: Int, leaves_at: Int }

pub data Timing {
  // The minute at which a move would start.
  start: Int,
  trip_minutes: Int,
  // How long an ordinary cleaning takes.
  clean_minutes: Int,
  // Whether a porter is spare besides the one who would make the move.
  has_second_porter: Bool,
  // The stay of each patient who has been admitted.
  stays: [Stay?],
}

// Someone who left a bed in the minute that they reached it wouldn't show in its timeline.
pub fn Timing.has_time_to_move(self, patient: Size) -> Bool {
  stay = @stays[patient] else panic("a patient in a bed has been admitted")
  stay.in_bed_since < @start and stay.leaves_at > @start + @trip_minutes
}

// The minute in which a waiter could expect to set off for the bed that a move frees.
fn Timing.freed_bed_used_at(self, needs_cleaning: Bool) -> Int {
  if needs_cleaning { return @start + max(@trip_minutes, @clean_minutes) }
  if @has_second_porter { @start } else { @start + @trip_minutes }
}

// Whether the move takes a patient who has a move left to a clean bed that suits them, in another
// room. They were in bed before it starts, and won't go home until after it ends. Their first trip
// wasn't a move.
pub spec fn Move.is_allowed(self, board: Board, timing: Timing) -> Bool {
  board.could_have(@patient, @to)
    and board.is_clean(@to)
    and board.patients[@patient].place == @from
    and board.has_bed(@from)
    and board.rooms[@from.room].beds[@from.bed].stage is :occupied
    and board.patients[@patient].trips - 1 < board.move_limit
    and @to.room != @from.room
    and @patient < timing.stays.size
    and timing.stays[@patient] is some(stay)
    and stay.in_bed_since < timing.start
    and timing.start + timing.trip_minutes < stay.leaves_at
}

// Whether the move is allowed, and the room that it leaves would then suit the waiter, and not
// close too soon. If they have a promise already, that room has to have a clean bed for them.
pub spec fn Move.helps(self, board: Board, timing: Timing, waiter: Size) -> Bool {
  @is_allowed(board, timing)
    and board.suits(@from.room, waiter, leaver: @patient)
    and (board.patients[waiter].place is none or has_free_bed(board, @from.room))
    and not closes_too_soon(board, @from.room, timing)
}

// Whether a closure covers any minute from the start of a move out of the room, up to and including
// the one in which the waiter could expect to set off for it.
spec fn closes_too_soon(board: Board, room: Size, timing: Timing) -> Bool {
  minutes = if not has_free_bed(board, room) {
    max(timing.trip_minutes, timing.clean_minutes)
  } else if timing.has_second_porter {
    0
  } else {
    timing.trip_minutes
  }

  room < board.rooms.size
    and board.rooms[room].has_closure_within(timing.start, timing.start + minutes)
}

spec fn has_free_bed(board: Board, room: Size) -> Bool {
  room < board.rooms.size
    and not board.rooms[room].is_closed
    and not board.rooms[room].is_stood_down
    and any bed in board.rooms[room].beds { bed.stage is :clean and bed.holder is none }
}

// The best move frees a clean bed. After that, it's on the waiter's earliest ward, and then it
// moves whoever has been moved least.
spec fn Move.is_as_good_as(self, other: Move, board: Board, waiter: Size) -> Bool {
  frees_clean_bed = has_free_bed(board, @from.room)
  if frees_clean_bed != has_free_bed(board, other.from.room) { return frees_clean_bed }

  choice = board.ward_choice(waiter, @from.room)
  other_choice = board.ward_choice(waiter, other.from.room)
  if choice != other_choice { return choice < other_choice }

  @patient < board.patients.size
    and other.patient < board.patients.size
    and board.patients[@patient].trips <= board.patients[other.patient].trips
}

// Finds the first waiter whom one move would help, and the best such move.
pub fn find(board: Board, vacancies: Vacancies, waiters: [Size], timing: Timing) -> (Size, Move)? {
  proved require vacancies.are_of(board)
  claim if result is some((waiter, move)) {
    waiters.has(waiter) and move.helps(board, timing, waiter)
  }

  // No move is overlooked, unless it's for someone who comes later than the one who is helped.
  claim every turn, waiter in waiters {
    every other: Move {
      if other.helps(board, timing, waiter) {
        result is some((helped, _)) and waiters[..turn + 1].has(helped)
      }
    }
  }

  claim if result is some((waiter, move)) {
    every other: Move {
      if other.helps(board, timing, waiter) { move.is_as_good_as(other, board, waiter) }
    }
  }

  if board.move_limit == 0 or not vacancies.is_any_clean { return none }

  var known = Movers.new(board, vacancies)
  for turn, waiter in waiters {
    invariant known.are_of(board, timing)
    invariant every earlier in waiters[..turn] { is_beyond_help(board, earlier, timing) }

    known.look_at(board.patients[waiter].wards, board, timing)
    candidates = candidates_for(waiter, known, board, timing)
    best =
      candidates.filter(candidate => not candidate.is_barred(board, timing)).min() else continue

    // Where the patient goes doesn't rank a move, so the best bed is sought only for this one.
    to = destination(best, candidates, board, vacancies)
    return (waiter, Move { patient: best.mover.patient, from: best.mover.from, to })
  }

  none
}

// Someone whose move would free a place for the waiter. The fields are in order of importance, and
// less is better.
data Candidate { needs_cleaning: Bool, ward_choice: Size, trips: Size, mover: Mover }

Candidate is Ordered

// All on the waiter's wards whose move would free a place for them, even in a room that's closing.
fn candidates_for(waiter: Size, known: Movers, board: Board, timing: Timing) -> List<Candidate> {
  proved require known.are_of(board, timing)
  claim all_free_a_place(result, board, waiter, timing)
  claim every move: Move {
    if move.helps(board, timing, waiter) { has_candidate(result, move, board, waiter) }
  }

  var candidates = List<Candidate>()
  for ward_choice, ward in board.patients[waiter].wards {
    movers = known.by_ward[ward] else panic("the waiter's wards have been looked at")
    for at, mover in movers {
      invariant all_free_a_place(candidates, board, waiter, timing)
      invariant every move: Move {
        if move.helps(board, timing, waiter)
            and (board.ward_choice(waiter, move.from.room) < ward_choice
              or movers[..at].has(Mover { from: move.from, patient: move.patient })) {
          has_candidate(candidates, move, board, waiter)
        }
      }

      room = board.rooms[mover.from.room]
      if not room.accepts(board.patients[waiter].guest, without: mover.patient) { continue }

      needs_cleaning = not room.beds.any(bed => room.state_of(bed) is :free)
      if needs_cleaning and board.patients[waiter].place is not none { continue }

      trips = board.patients[mover.patient].trips
      candidates.push(Candidate { needs_cleaning, ward_choice, trips, mover })
    }
  }

  candidates
}

// Whether the room would close before the waiter could set off for it, which would waste the move.
// That's rule 15 in NOTES.md.
fn Candidate.is_barred(self, board: Board, timing: Timing) -> Bool {
  room = board.rooms[@mover.from.room]
  room.closes_within(timing.start, timing.freed_bed_used_at(@needs_cleaning))
}

// The best bed for the candidate who was chosen. Every better candidate was barred, so their rooms
// are about to close, and the moved patient should be kept out of them. Left to itself, `best_bed`
// would favor a spare bed in one, since it's in a bay that's in use.
fn destination(
  chosen: Candidate,
  candidates: [Candidate],
  board: Board,
  vacancies: Vacancies,
) -> Place {
  proved require vacancies.are_of(board)

  barred = candidates.filter(other => other < chosen)
  placement.best_bed(
    board,
    vacancies,
    chosen.mover.patient,
    outside: chosen.mover.from.room,
    closing_rooms: barred.map(other => other.mover.from.room),
  ) else panic("a clean bed suits them")
}
