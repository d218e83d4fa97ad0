// The patients who have been promised no bed. Those with the same need stand in one line, and only
// the front of a line is looked at, so a long queue costs no more to serve than a short one.

import ./plan { Need }
import ./vacancies { Vacancies }
import ./waits { Wait }

// A patient's turn. Earlier arrivals go first, and a tie goes to the first in the plan.
pub data Ticket { arrived: Int, patient: Size }

pub Ticket is Ordered

// All in a line wait for the same cause, so it keeps one running total. Each member's share is what
// that has gained since they joined.
type Line { members: Heap<Member> = Heap(), total: Wait = Wait {} }

data Member { ticket: Ticket, total_on_joining: Wait }

// No line is empty.
pub type Queue { lines: Map<Need, Line> = Map() }

pub fn Queue.new() -> Queue { Queue {} }

pub fn Queue.is_empty(self) -> Bool { @lines.is_empty() }

pub fn Queue.join(edit self, need: Need, ticket: Ticket) {
  edit line = @lines.get_or_insert(need, Line {})
  line.members.push(Member { ticket, total_on_joining: line.total }, is_earlier)
}

pub fn Queue.each_need(self, visit: fn(Need)) {
  for need, _ in @lines { visit(need) }
}

// The first patient in each line, in no particular order.
pub fn Queue.fronts(self) -> List<Ticket> {
  @lines.map((_, line) => line.members.peek()?.ticket else panic("no line is empty"))
}

// Adds the time that they spent in the line to `wait`.
pub fn Queue.remove_front(edit self, need: Need, edit wait: Wait) {
  edit line = @lines.get(need) else panic("someone is in this line")
  member = line.members.pop(is_earlier) else panic("no line is empty")
  wait.add_growth(member.total_on_joining, line.total)
  if line.members.is_empty() { @lines.swap_remove(need) }
}

// Counts time that everyone in the queue has spent waiting.
pub fn Queue.add_wait(edit self, minutes: Int, vacancies: Vacancies) {
  for need, edit line in @lines { line.total.add(waits.why_no_bed(need, vacancies), minutes) }
}

fn is_earlier(a: Member, b: Member) -> Bool { a.ticket < b.ticket }
