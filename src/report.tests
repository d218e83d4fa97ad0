fn closed_minutes(from: Int, until: Int) -> List<Int> {
  var hours = List.filled(3, Hour { census: Census {}, waiting: 0 })
  add_spell(edit hours, Spell { from, until, use: :closed, patient: none })
  hours.map(hour => hour.bed_minutes[Int(Use.closed)])
}

test "a spell is shared among the hours that it overlaps" {
  expect closed_minutes(50, 125) == [10, 60, 5]
  expect closed_minutes(61, 62) == [0, 1, 0]
  expect closed_minutes(60, 180) == [0, 60, 60]
}
