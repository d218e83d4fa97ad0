// Lists the clean vacancies by whom they would take. That makes it quick to see if a patient has
// one to go to, however many wards they list, and however many beds don't suit them.

part proofs/clean_beds

import bitset { BitSet }

import ./board { Board, Place }
import ./room { Guest }
import ./vacancies { Vacancies }

// Patients whom a room would take. The group is none if it would take any.
data Kind { group: Int?, is_isolated: Bool }

// A clean vacancy in each room that would take one kind, and the wards that have any.
data Listing { by_ward: List<List<Place>>, wards: BitSet = BitSet.new() }

// This is out of date as soon as the board changes.
pub type CleanBeds { by_kind: Map<Kind, Listing> = Map() }

// Whether these are the board's clean vacancies as they are now, with no room left out.
pub spec fn CleanBeds.are_of(self, board: Board) -> Bool {
  @are_all_clean_vacancies(board) and every place: Place {
    if board.is_vacancy(place) and board.is_clean(place) { @offers(board, place.room) }
  }
}

pub fn CleanBeds.new(board: Board, vacancies: Vacancies) -> CleanBeds {
  proved require vacancies.are_of(board)
  claim result.are_of(board)

  var clean_beds = CleanBeds {}
  for ward, places in vacancies.by_ward {
    for at, place in places {
      invariant clean_beds.are_all_clean_vacancies(board)
      invariant every done in 0..ward { clean_beds.offers_all(board, vacancies.by_ward[done]) }
      invariant clean_beds.offers_all(board, places[..at])

      if board.bed(place).stage is :clean { clean_beds.add(board, place) }
    }
  }

  clean_beds
}

fn CleanBeds.add(edit self, board: Board, place: Place) {
  proved require @are_all_clean_vacancies(board)
    and board.is_vacancy(place)
    and board.is_clean(place)
  claim @are_all_clean_vacancies(board) and @offers(board, place.room)
  claim every room: Size {
    if (old self).offers(board, room) { @offers(board, room) }
  }

  room = board.rooms[place.room]
  guest = room.beds.first_where(bed => bed.holder is not none)?.holder
  if guest?.is_isolated == true { return }

  group: Int? = match room.restriction {
    :mixed => none
    :one_group => guest?.group
    :only(kept_for) => kept_for
  }

  @add_for(Kind { group, is_isolated: false }, board, place)
  if guest is none { @add_for(Kind { group, is_isolated: true }, board, place) }
}

fn CleanBeds.add_for(edit self, kind: Kind, board: Board, place: Place) {
  proved require @are_all_clean_vacancies(board)
    and board.is_vacancy(place)
    and board.is_clean(place)
  claim @are_all_clean_vacancies(board) and @has(kind, board, place.room)
  claim every other: Kind {
    every room: Size {
      if (old self).has(other, board, room) { @has(other, board, room) }
    }
  }

  edit listing = @by_kind.get_or_insert_by(kind, () => Listing {
    by_ward: List.filled(board.rooms_by_ward.size, List<Place>()),
  })

  ward = board.rooms[place.room].ward
  listing.by_ward[ward].push(place)
  listing.wards.add(ward)
}

// Whether the bed is a clean vacancy that suits the patient, and isn't in the room `outside`.
spec fn is_way_out(board: Board, patient: Size, outside: Size, place: Place) -> Bool {
  board.could_have(patient, place) and board.is_clean(place) and place.room != outside
}

// A clean bed that the patient could have, outside the room that they're in. It may not be the
// best.
pub fn CleanBeds.any_for(self, board: Board, patient: Size, outside: Size) -> Place? {
  proved require @are_of(board) and board.patients.get(patient)?.place?.room == outside
  claim if result is some(place) { is_way_out(board, patient, outside, place) }
  claim every place: Place {
    if is_way_out(board, patient, outside, place) { result is not none }
  }

  Guest { group, is_isolated, .. } = board.patients[patient].guest
  @any_listed(Kind { group, is_isolated }, board, patient, outside)
    else @any_listed(Kind { group: none, is_isolated }, board, patient, outside)
}

fn CleanBeds.any_listed(self, kind: Kind, board: Board, patient: Size, outside: Size) -> Place? {
  proved require @are_all_clean_vacancies(board)
  claim if result is some(place) { is_way_out(board, patient, outside, place) }
  claim every room: Size {
    if room != outside and @has(kind, board, room) and board.suits(room, patient, leaver: patient) {
      result is not none
    }
  }

  listing = try @by_kind.get(kind)
  if not listing.wards.has_any(board.ward_sets[patient]) { return none }

  guest = board.patients[patient].guest
  for position, ward in board.patients[patient].wards {
    for place in listing.by_ward[ward] {
      invariant every done in board.patients[patient].wards[..position] {
        0 <= done < listing.by_ward.size
          and has_no_way_out(board, patient, outside, listing.by_ward[done])
      }

      if place.room != outside and board.rooms[place.room].accepts(guest, without: patient) {
        return place
      }
    }
  }

  none
}
