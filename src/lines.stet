// The queue's lines, each in order of arrival.

import sorted { SortedMap }

import ./plan { Need }
import ./queue { Ticket }

// What all in one line have in common. A bed on the ward suits all of them, or none.
pub data Want { ward: Int, group: Int, is_isolated: Bool }

pub fn Want.new(ward: Int, need: Need) -> Want {
  Want { ward, group: need.group, is_isolated: need.is_isolated }
}

pub spec fn Want.is_part_of(self, need: Need) -> Bool {
  need.wards.has(@ward) and need.group == @group and need.is_isolated == @is_isolated
}

type Line = SortedMap<Ticket, ()>

pub type Lines { by_want: Map<Want, Line> = Map() }
  claim every _, line in @by_want { line.is_valid() and line.entries().size > 0 }

pub spec fn Lines.has(self, want: Want, ticket: Ticket) -> Bool {
  @by_want.get(want) is some(line) and line.value_of(ticket) is not none
}

pub fn Lines.new() -> Lines { Lines {} }

pub fn Lines.add(edit self, want: Want, ticket: Ticket) {
  claim every line: Want {
    every other: Ticket {
      @has(line, other) == ((old self).has(line, other) or (line == want and other == ticket))
    }
  }

  _ = @by_want.get_or_insert(want, Line.new()).put(ticket, ())
}

// The ticket may be gone already, since a patient can list a ward twice.
pub fn Lines.remove(edit self, want: Want, ticket: Ticket) {
  claim every line: Want {
    every other: Ticket {
      @has(line, other) == ((old self).has(line, other) and (line != want or other != ticket))
    }
  }

  edit line = @by_want.get(want) else return
  _ = line.remove(ticket)
  if line.is_empty() { @by_want.swap_remove(want) }
}

pub fn Lines.wants(self) -> List<Want> { @by_want.keys() }

// The first ticket in each line, in no particular order.
pub fn Lines.fronts(self) -> List<Ticket> {
  claim every front in result {
    any want: Want { @has(want, front) }
  }

  claim every want: Want {
    every ticket: Ticket {
      if @has(want, ticket) {
        any front in result { @has(want, front) and front <= ticket }
      }
    }
  }

  @by_want.map((_, line) => line.first()?.key else panic("no line is empty"))
}
