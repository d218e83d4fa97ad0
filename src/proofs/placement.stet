// What the search for a bed knows partway through.

part of placement

spec fn does_as_well(
  board: Board,
  patient: Size,
  outside: Size?,
  choice: Place?,
  places: [Place],
) -> Bool {
  every place in places {
    if board.could_have(patient, place) and place.room != outside {
      choice is some(chosen) and is_as_good(board, patient, chosen, place)
    }
  }
}

// Whether `best` suits the patient, is truly described, and isn't beaten on their first `wards`
// wards.
spec fn is_best_so_far(
  best: Offer?,
  board: Board,
  vacancies: Vacancies,
  patient: Size,
  outside: Size?,
  wards: Size,
) -> Bool {
  (if best is some(offer) {
    board.could_have(patient, offer.place)
      and offer.place.room != outside
      and offer.is_dirty != board.is_clean(offer.place)
      and offer.is_last_resort == board.is_escalation_room(offer.place.room)
      and board.ward_choice(patient, offer.place.room) == offer.ward_choice
  })
    and board.patients.get(patient)?.wards is some(listed)
    and wards <= listed.size
    and every done in listed[..wards] {
      0 <= done < vacancies.by_ward.size
        and does_as_well(board, patient, outside, best?.place, vacancies.by_ward[done])
    }
}
