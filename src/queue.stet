// The patients who have been promised no bed. Each stands in a line at every one of their wards,
// and only the front of a line is looked at, so a long queue costs little more than a short one.

import ./board { Board }
import ./room_closed
import ./lines { Lines, Want }
import ./plan { Need }
import ./vacancies { Vacancies }
import ./waits { Ledger, Wait }

// A patient's turn. Earlier arrivals go first, and a tie goes to the first in the plan.
pub data Ticket { arrived: Int, patient: Size }

pub Ticket is Ordered

// Claims compare tickets with the code's own `<`, so this says what that has to mean.
pub proof fn tickets_go_by_arrival(a: Ticket, b: Ticket) {
  claim (a < b)
    == if a.arrived == b.arrived { a.patient < b.patient } else { a.arrived < b.arrived }
}

data Member { need: Need, total_on_joining: Wait }

pub type Queue { members: Map<Ticket, Member> = Map(), lines: Lines = Lines.new(), ledger: Ledger }
  // Each member is in the line at every one of their wards, and nobody else is in any.
  claim every want: Want {
    every ticket: Ticket {
      @lines.has(want, ticket)
        == (@members.get(ticket) is some(member) and want.is_part_of(member.need))
    }
  }

// This is none for someone who isn't in the queue.
pub spec fn Queue.need_of(self, ticket: Ticket) -> Need? { @members.get(ticket)?.need }

pub spec fn Queue.is_in_line(self, want: Want, ticket: Ticket) -> Bool {
  @need_of(ticket) is some(need) and want.is_part_of(need)
}

pub fn Queue.new(ward_count: Size) -> Queue {
  claim result.is_empty()

  Queue { ledger: Ledger.new(ward_count) }
}

pub fn Queue.is_empty(self) -> Bool {
  claim result == every ticket: Ticket { @need_of(ticket) is none }

  @members.is_empty()
}

pub fn Queue.join(edit self, need: Need, ticket: Ticket) {
  require not @members.has(ticket)
  claim @need_of(ticket) == need
  claim every other: Ticket {
    other == ticket or @need_of(other) == (old self).need_of(other)
  }

  @members[ticket] = Member { need, total_on_joining: @ledger.start(need) }
  for at, ward in need.wards {
    invariant every want: Want {
      every other: Ticket {
        @lines.has(want, other)
          == ((old @lines).has(want, other)
            or (other == ticket and want.is_part_of(need) and need.wards[..at].has(want.ward)))
      }
    }

    @lines.add(Want.new(ward, need), ticket)
  }
}

pub fn Queue.wants(self) -> List<Want> { @lines.wants() }

// Those who are first in some line, in order.
pub fn Queue.fronts(self) -> List<Ticket> {
  claim result.is_sorted()
  claim every front in result { @need_of(front) is not none }

  // At each of their wards, everyone is behind one of these, or is one.
  claim every want: Want {
    every ticket: Ticket {
      if @is_in_line(want, ticket) {
        any front in result { @is_in_line(want, front) and front <= ticket }
      }
    }
  }

  var fronts = @lines.fronts()
  fronts.sort()
  fronts.dedup()
  fronts
}

// Adds the time that they spent in the queue to `wait`.
pub fn Queue.leave(edit self, ticket: Ticket, edit wait: Wait) {
  claim @need_of(ticket) is none
  claim every other: Ticket {
    other == ticket or @need_of(other) == (old self).need_of(other)
  }

  member = @members.swap_remove(ticket) else panic("this patient is in the queue")
  wait.add_growth(member.total_on_joining, @ledger.stop(member.need))
  for at, ward in member.need.wards {
    invariant every want: Want {
      every other: Ticket {
        @lines.has(want, other)
          == ((old @lines).has(want, other)
            and not (other == ticket
              and want.is_part_of(member.need)
              and member.need.wards[..at].has(want.ward)))
      }
    }

    @lines.remove(Want.new(ward, member.need), ticket)
  }
}

// Counts time that everyone in the queue has spent waiting.
pub fn Queue.add_wait(edit self, minutes: Int, board: Board) {
  claim every ticket: Ticket { @need_of(ticket) == (old self).need_of(ticket) }

  @ledger.pass_time(minutes, Vacancies.new(board), room_closed.shut_out(board, @wants()))
}
