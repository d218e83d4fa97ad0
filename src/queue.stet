// The patients who have been promised no bed. Those with the same need stand in one line, and only
// the front of a line is looked at, so a long queue costs no more to serve than a short one.

import ./plan { Need }
import ./vacancies { Vacancies }
import ./waits { Ledger, Wait }

// A patient's turn. Earlier arrivals go first, and a tie goes to the first in the plan.
pub data Ticket { arrived: Int, patient: Size }

pub Ticket is Ordered

// Claims compare tickets with the code's own `<`, so this says what that has to mean.
pub proof fn tickets_go_by_arrival(a: Ticket, b: Ticket) {
  claim (a < b)
    == if a.arrived == b.arrived { a.patient < b.patient } else { a.arrived < b.arrived }
}

type Line { members: Heap<Member> = Heap() }

data Member { ticket: Ticket, total_on_joining: Wait }

pub type Queue { lines: Map<Need, Line> = Map(), ledger: Ledger }
  // No line is empty, or out of order.
  claim every _, line in @lines {
    line.members.size > 0 and is_heap(line.members.items(), is_earlier)
  }

// Whether this ticket is in the line for this need.
pub spec fn Queue.has(self, need: Need, ticket: Ticket) -> Bool {
  @lines.get(need) is some(line) and any member in line.members.items() { member.ticket == ticket }
}

pub fn Queue.new(ward_count: Size) -> Queue {
  claim result.is_empty()

  Queue { ledger: Ledger.new(ward_count) }
}

pub fn Queue.is_empty(self) -> Bool {
  claim if result {
    every need: Need {
      every ticket: Ticket { not @has(need, ticket) }
    }
  }

  @lines.is_empty()
}

pub fn Queue.join(edit self, need: Need, ticket: Ticket) {
  claim every line_need: Need {
    every other: Ticket {
      @has(line_need, other)
        == ((old self).has(line_need, other) or (line_need == need and other == ticket))
    }
  }

  edit line = @lines.get_or_insert(need, Line {})
  line.members.push(Member { ticket, total_on_joining: @ledger.start(need.wards) }, is_earlier)
}

pub fn Queue.each_need(self, visit: fn(Need)) {
  for need, _ in @lines { visit(need) }
}

// The first patient in each line, in no particular order.
pub fn Queue.fronts(self) -> List<Ticket> {
  claim every front in result {
    any need: Need { @has(need, front) }
  }

  // Everyone is behind one of these, or is one.
  claim every need: Need {
    every ticket: Ticket {
      if @has(need, ticket) {
        any front in result { @has(need, front) and front <= ticket }
      }
    }
  }

  @lines.map((_, line) => line.members.peek()?.ticket else panic("no line is empty"))
}

// Adds the time that they spent in the line to `wait`.
pub fn Queue.remove_front(edit self, need: Need, edit wait: Wait) {
  // Nobody joins, and nobody leaves who is in another line or behind someone else.
  claim every line_need: Need {
    every ticket: Ticket {
      if @has(line_need, ticket) { (old self).has(line_need, ticket) }
    }
  }

  claim every line_need: Need {
    every ticket: Ticket {
      if (old self).has(line_need, ticket) and not @has(line_need, ticket) {
        line_need == need and every other: Ticket {
          if (old self).has(need, other) { ticket <= other }
        }
      }
    }
  }

  edit line = @lines.get(need) else panic("someone is in this line")
  member = line.members.pop(is_earlier) else panic("no line is empty")
  wait.add_growth(member.total_on_joining, @ledger.stop(need.wards))
  if line.members.is_empty() { @lines.swap_remove(need) }
}

// Counts time that everyone in the queue has spent waiting.
pub fn Queue.add_wait(edit self, minutes: Int, vacancies: Vacancies) {
  claim every need: Need {
    every ticket: Ticket { @has(need, ticket) == (old self).has(need, ticket) }
  }

  @ledger.pass_time(minutes, vacancies)
}

fn is_earlier(a: Member, b: Member) -> Bool { a.ticket < b.ticket }
