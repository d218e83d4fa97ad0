const medical = Need { wards: [0] }
const surgical = Need { wards: [1] }

fn ticket(arrived: Int, patient: Size) -> Ticket { Ticket { arrived, patient } }

test "each need has one front, which is its earliest ticket" {
  var queue = Queue.new(2)
  queue.join(medical, ticket(9, 0))
  queue.join(medical, ticket(5, 3))
  queue.join(medical, ticket(5, 2))
  queue.join(surgical, ticket(7, 1))
  expect queue.fronts().sorted() == [ticket(5, 2), ticket(7, 1)]

  var wait = Wait {}
  queue.remove_front(medical, edit wait)
  queue.remove_front(surgical, edit wait)
  expect queue.fronts() == [ticket(5, 3)]
  queue.remove_front(medical, edit wait)
  expect queue.fronts() == [ticket(9, 0)]
}
