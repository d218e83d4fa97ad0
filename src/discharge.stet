// When a patient goes home, by the habit of their ward.

import random

import ./plan { Habit, minutes_per_week }

// The minute at which a patient leaves, who is fit to from `fit_at`. Their delay depends only on
// the seed and the patient, so two plans that are being compared give them the same luck.
pub fn leaving_time(habit: Habit, fit_at: Int, seed: Int, patient: Size) -> Int {
  until_round = habit.rounds.map(round => (round - fit_at).floor_mod(minutes_per_week)).min()
  var rng = random.stream(seed, patient)
  delay = rng.choice(habit.delays)
  fit_at + (until_round else 0) + (delay else 0)
}
