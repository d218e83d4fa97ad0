import ./src/samples { one_day, patient, ward_of }

test "a bad plan is refused before it's run" {
  expect simulate(one_day([ward_of([0])], [])) fails OutOfRange {
    field: "wards[0].rooms[0].beds",
    ..,
  }
}

test "a hospital with no beds or staff admits nobody" {
  report = simulate(Plan { ..one_day([ward_of([])], [patient(0)]), cleaners: [], porters: [] })
  expect report.journeys[0].admitted is none
  expect report.hours.size == 24 and report.hours.all(hour => hour.waiting == 1)
}
