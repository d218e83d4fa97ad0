const day_shift = Shift { start: 480, minutes: 480, people: 1 }
const night_shift = Shift { start: 1320, minutes: 600, people: 2 }

test "a shift includes its first minute and not its last, every day" {
  team = Team.new([day_shift])
  midnight = each(0, 1440, 14_400)
  expect [479, 480, 959, 960].map(minute => team.has_someone_spare(midnight + minute))
    == [false, true, true, false]
}

test "a night shift is already on duty when the run starts" {
  team = Team.new([night_shift])
  expect [0, 479, 480, 1320].map(now => team.has_someone_spare(now)) == [true, true, false, true]
}

test "each person does one job at a time" {
  var team = Team.new([day_shift, night_shift])
  expect team.start_job(0) == 1 and team.start_job(0) == 1
  expect not team.has_someone_spare(0)
  team.finish_job(1)
  expect team.has_someone_spare(0)
}

test "a job that overruns its shift doesn't hold up the next one" {
  var team = Team.new([day_shift, night_shift])
  expect team.start_job(479) == 1 and team.start_job(479) == 1
  expect team.start_job(480) == 0
}

test "the next start is always later than now" {
  team = Team.new([day_shift, night_shift])
  expect [0, 480, 1320].map(now => team.next_start(now)) == [480, 1320, 1920]
  expect Team.new([]).next_start(0) is none
}

test "the next end is always later than now" {
  team = Team.new([day_shift, night_shift])
  expect [0, 479, 480, 960].map(now => team.next_end(now)) == [480, 480, 960, 1920]
  expect Team.new([]).next_end(0) is none
}

test "someone who is busy is on shift, but only until it ends" {
  var team = Team.new([day_shift, Shift { ..night_shift, people: 0 }])
  expect team.start_job(950) == 0
  expect [959, 960, 1320].map(now => team.has_someone_on_shift(now)) == [true, false, false]
}

test "two who are spare may be on one shift or on two" {
  var team = Team.new([Shift { ..day_shift, start: 400 }, night_shift])
  expect [0, 400, 480].map(now => team.has_two_spare(now)) == [true, true, false]
  expect team.start_job(0) == 1
  expect [0, 400, 480].map(now => team.has_two_spare(now)) == [false, true, false]
}
