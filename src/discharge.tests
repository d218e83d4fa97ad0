// Ten in the morning on Friday and on Monday, out of order.
const two_rounds = Habit { rounds: [6360, 600] }

test "with no rounds or delays, a patient leaves as soon as they're fit" {
  expect leaving_time(Habit {}, 77, 0, 0) == 77
}

test "a patient waits for the next round, even if that's next week" {
  expect [0, 600, 601, 6361].map(fit_at => leaving_time(two_rounds, fit_at, 0, 0))
    == [600, 600, 6360, 10_680]
}

test "patients draw each of the delays, and the seed decides who draws which" {
  habit = Habit { ..two_rounds, delays: [60, 240] }
  times = List.filled_by(100, patient => leaving_time(habit, 0, 1, patient))
  expect Set.of(times) == Set.of([660, 840])
  expect times != List.filled_by(100, patient => leaving_time(habit, 0, 2, patient))
}

test "a patient draws the same position in any habit with as many delays" (seed: Int, id: u16) {
  is_quick = leaving_time(Habit { delays: [1, 2] }, 0, seed, id) == 1
  expect leaving_time(Habit { delays: [30, 90] }, 5, seed, id) == if is_quick { 35 } else { 95 }
}
