import ./samples { men, one_day, patient, ward_of }

fn place(room: Size, bed: Size) -> Place { Place { room, bed } }

fn choice(board: Board, patient: Size) -> Place? { best_bed(board, Vacancies.new(board), patient) }

// Leaves a bed dirty, by having the patient stay in it.
fn Board.soil(edit self, patient: Size, bed: Place) {
  @promise(patient, bed)
  @set_off(patient)
  @put_in_bed(patient)
  @take_out_of_bed(patient)
}

test "a bay that's in use comes first, then an empty bay, and then a single room" {
  var board = Board.new(one_day([ward_of([1, 2, 2])], [patient(0), patient(0), patient(0, men)]))
  expect choice(board, 0) == place(1, 0)
  board.promise(0, place(2, 0))
  expect choice(board, 1) == place(2, 1)
  board.promise(1, place(1, 0))
  expect choice(board, 2) == place(0, 0)
}

test "an isolated patient gets the smallest empty room" {
  var board = Board.new(one_day([ward_of([4, 2, 1])], [patient(0, is_isolated: true), patient(0)]))
  expect choice(board, 0) == place(2, 0)
  board.promise(1, place(2, 0))
  expect choice(board, 0) == place(1, 0)
}

test "wards are tried in the patient's order, and no others are" {
  wards = [ward_of([4]), ward_of([4]), ward_of([1])]
  var board = Board.new(one_day(wards, [patient(0, wards: [2, 1]), patient(0, wards: [2])]))
  expect choice(board, 0) == place(2, 0)
  board.promise(0, place(2, 0))
  expect choice(board, 0) == place(1, 0)
  expect choice(board, 1) is none
}

test "a clean bed on a second ward beats a dirty one on the first" {
  var board =
    Board.new(one_day([ward_of([1]), ward_of([1])], [patient(0), patient(0, wards: [0, 1])]))
  board.soil(0, place(0, 0))
  expect choice(board, 1) == place(1, 0)
  board.set_closed(1, true)
  expect choice(board, 1) == place(0, 0)
}

test "among a room's dirty beds, one that's being cleaned comes first" {
  var board = Board.new(one_day([ward_of([2])], [patient(0), patient(0), patient(0)]))
  board.soil(0, place(0, 0))
  board.soil(1, place(0, 1))
  board.start_cleaning(place(0, 1))
  expect choice(board, 2) == place(0, 1)
}

test "an isolated patient's own promise doesn't keep them from the next bed" {
  var board = Board.new(one_day([ward_of([2])], [patient(0), patient(0, is_isolated: true)]))
  board.soil(0, place(0, 0))
  board.promise(1, place(0, 0))
  expect choice(board, 1) == place(0, 1)
}
