const medical = Need { wards: [0] }
const surgical = Need { wards: [1] }

fn ticket(arrived: Int, patient: Size) -> Ticket { Ticket { arrived, patient } }

test "each line has one front, which is its earliest ticket" {
  var queue = Queue.new(2)
  queue.join(medical, ticket(9, 0))
  queue.join(medical, ticket(5, 3))
  queue.join(medical, ticket(5, 2))
  queue.join(surgical, ticket(7, 1))
  expect queue.fronts() == [ticket(5, 2), ticket(7, 1)]

  var wait = Wait {}
  queue.leave(ticket(5, 2), edit wait)
  queue.leave(ticket(7, 1), edit wait)
  expect queue.fronts() == [ticket(5, 3)]
  queue.leave(ticket(5, 3), edit wait)
  expect queue.fronts() == [ticket(9, 0)]
}

test "a patient stands in line at each of their wards, and leaves all of those at once" {
  var queue = Queue.new(2)
  queue.join(medical, ticket(0, 0))
  queue.join(Need { wards: [0, 1, 1] }, ticket(1, 1))
  queue.join(medical, ticket(2, 2))
  expect queue.fronts() == [ticket(0, 0), ticket(1, 1)]

  var wait = Wait {}
  queue.leave(ticket(1, 1), edit wait)
  queue.leave(ticket(0, 0), edit wait)
  expect queue.fronts() == [ticket(2, 2)]
  expect queue.wants().map(want => want.ward) == [0]
}
