import ./plan { Plan }
import ./samples { men, one_day, patient, ward_of, women }

// Where the first patient could go from the first room, when each is promised one of these beds.
fn way_out(plan: Plan, held: [(Size, Size)]) -> Size? {
  var board = Board.new(plan)
  for id, (room, bed) in held { board.promise(id, Place { room, bed }) }
  CleanBeds.new(board, Vacancies.new(board)).any_for(board, 0, outside: 0)?.room
}

test "a bed in the patient's own room is no way out" {
  expect way_out(one_day([ward_of([2])], [patient(0)]), [(0, 0)]) is none
  expect way_out(one_day([ward_of([2, 2])], [patient(0), patient(0)]), [(0, 0), (1, 0)]) == 1
}

test "a room is a way out only for those whom it would take" {
  var plan = one_day([ward_of([1, 2])], [patient(0), patient(0, men)])
  expect way_out(plan, [(0, 0), (1, 0)]) is none
  plan.wards[0].rooms[1].restriction = :mixed
  expect way_out(plan, [(0, 0), (1, 0)]) == 1
  plan.arrivals[each(0, 1)].need.is_isolated = true
  expect way_out(plan, [(0, 0), (1, 0)]) is none
  plan.wards[0].rooms[1].restriction = :only(women)
  expect way_out(plan, [(0, 0)]) == 1
}

test "a way out is on one of the patient's wards, however many the hospital has" {
  wards = List.filled(200, ward_of([1]))
  expect way_out(one_day(wards, [patient(0)]), [(0, 0)]) is none
  expect way_out(one_day(wards, [patient(0, wards: [0, 192])]), [(0, 0)]) == 192
}
