import ./samples { one_day, patient, ward_of }

const first_bed = Place { room: 0, bed: 0 }
const second_bed = Place { room: 0, bed: 1 }

fn small_board() -> Board {
  Board.new(one_day([ward_of([4]), ward_of([1, 2])], [patient(0), patient(0), patient(0)]))
}

fn Board.admit(edit self, patient: Size, place: Place) {
  @promise(patient, place)
  @set_off(patient)
  @put_in_bed(patient)
}

test "a new board has the plan's rooms, all free" {
  board = small_board()
  expect board.rooms.map(room => (room.ward, room.beds.size)) == [(0, 4), (1, 1), (1, 2)]
  expect board.rooms_by_ward == [[0], [1, 2]]
  expect board.census() == Census { free: 7 }
}

test "the census counts each state" {
  var board = small_board()
  board.admit(0, first_bed)
  board.admit(1, second_bed)
  board.take_out_of_bed(1)
  board.promise(2, Place { room: 0, bed: 2 })
  board.set_closed(2, true)
  expect board.census() == Census { occupied: 1, reserved: 1, dirty: 1, closed: 2, free: 2 }
}

test "the first trip isn't a move, and a withdrawn promise isn't a trip" {
  var board = small_board()
  board.promise(0, second_bed)
  board.withdraw_promise(0)
  board.admit(0, first_bed)
  expect board.has_trips_left(0)

  board.take_out_of_bed(0)
  board.admit(0, second_bed)
  expect not board.has_trips_left(0)
}
