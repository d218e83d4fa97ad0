// When a patient goes home, by the habit of their ward.

import random

import ./plan { Habit, minutes_per_week }

// Whether a patient who is fit to leave can be let go in this minute.
spec fn is_round(habit: Habit, minute: Int) -> Bool {
  habit.rounds.size == 0
    or any round in habit.rounds { (minute - round).floor_mod(7 * 24 * 60) == 0 }
}

spec fn is_first_round(habit: Habit, from: Int, minute: Int) -> Bool {
  from <= minute
    and is_round(habit, minute)
    and every earlier in from..minute { not is_round(habit, earlier) }
}

// The minute at which a patient leaves, who is fit to from `fit_at`. Their delay depends only on
// the seed and the patient, so two plans that are being compared give them the same luck.
pub fn leaving_time(habit: Habit, fit_at: Int, seed: Int, patient: Size) -> Int {
  claim if habit.delays.is_empty() {
    is_first_round(habit, fit_at, result)
  } else {
    any delay in habit.delays { is_first_round(habit, fit_at, result - delay) }
  }

  // Nobody is sent home before they're fit.
  claim if habit.delays.all(delay => delay >= 0) { result >= fit_at }

  until_round = habit.rounds.map(round => (round - fit_at).floor_mod(minutes_per_week)).min()
  var rng = random.stream(seed, patient)
  delay = rng.choice(habit.delays)
  fit_at + (until_round else 0) + (delay else 0)
}
