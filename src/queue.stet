// The patients who have been promised no bed. Those with the same need stand in one line, and only
// the front of a line is looked at, so a long queue costs no more to serve than a short one.

import ./plan { Need }

// A patient's turn. Earlier arrivals go first, and a tie goes to the first in the plan.
pub data Ticket { arrived: Int, patient: Size }

pub Ticket is Ordered

type Line { tickets: Heap<Ticket> = Heap() }

// No line is empty.
pub type Queue { lines: Map<Need, Line> = Map() }

pub fn Queue.new() -> Queue { Queue {} }

pub fn Queue.size(self) -> Int {
  var size = 0
  for _, line in @lines { size += line.tickets.size }
  size
}

pub fn Queue.join(edit self, need: Need, ticket: Ticket) {
  @lines.get_or_insert(need, Line {}).tickets.push(ticket, is_earlier)
}

pub fn Queue.each_need(self, visit: fn(Need)) {
  for need, _ in @lines { visit(need) }
}

// The first patient in each line, in no particular order.
pub fn Queue.fronts(self) -> List<Ticket> {
  @lines.map((_, line) => line.tickets.peek() else panic("no line is empty"))
}

pub fn Queue.remove_front(edit self, need: Need) {
  edit line = @lines.get(need) else panic("someone is in this line")
  line.tickets.pop(is_earlier)
  if line.tickets.is_empty() { @lines.swap_remove(need) }
}

fn is_earlier(a: Ticket, b: Ticket) -> Bool { a < b }
