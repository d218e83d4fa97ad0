# Notes

## Open questions about the spec
- **What is "a single transfer"?** It's taken to be one move, of one patient, that by itself frees a place for someone who is waiting. Chains and swaps are never made. Several unrelated transfers may be under way at once.
- **Whose limit is "the set limit"?** It's one number for the plan, and it counts the moves from bed to bed in one patient's stay. The trip to the first bed isn't a move.
- **May a dirty bed be promised?** Yes, or the bed that a transfer frees could go to someone else. It counts as dirty, and not as reserved, until it's clean.
- **What if a bed-hour has several reasons?** Time is kept in minutes, and each minute has one reason, so an hour is split among them.
- **What is a discharge habit?** It's the times of a ward's rounds, and the delays between a round's decision and the patient leaving.

tests/open_questions.tests has an example of each of these:
- **Should a move be made for someone who was promised a dirty bed?** It isn't. So if the cleaners have gone home, they can wait all night beside an idle porter, and would have been in bed sooner if the dirty bed were closed. The alternative is to make any move that frees them a clean bed, which costs more moves and more cleaning.
- **Should a bed that comes clean go to the earliest arrival?** It stays with whoever was promised it, and dirty beds are promised without asking when they'll be ready. So a later patient with the same need may be in bed a night sooner. The alternative is to let the earlier one take it, and promise the later one another.
- **Which cause should a wait get if its room is closed, or if a move would end it but no porter is spare?** Closed beds are left out, so the first is put down to no bed, or to wherever the vacancies are. The second is put down to the ward or the room. So the waits don't show what closures cost, and understate what porters do. The alternative is a cause for each.
- **Which reason should a bed get if isolation and a group both keep a waiter out?** It gets isolation, or not private, though ending that wouldn't let them in. The alternative is to name the group first.

## Rules that must always hold
1. A bed is never promised to two people, and nobody holds two beds.
2. Nobody is put in a bed that hasn't been cleaned since its last patient.
3. Nobody is placed on a ward that can't care for them, or in a room whose restrictions they or their roommates would break.
4. Nobody is moved more often than the limit, and every move frees a place for someone who is waiting.
5. Occupied, reserved, dirty, closed and free beds always add up to the total.
6. Every unused minute of every bed has exactly one reason, and so does every minute of every wait. The reason is true.
7. Nobody waits for a bed while one that suits them is free.

## Other rules
**Beds**
- Beds, porters and cleaners go to patients in order of arrival, and a tie goes to the first in the plan. Someone whom no bed suits holds up nobody. There's no clinical priority, and nobody gives up waiting.
- A patient gets a clean bed on any of their wards before a dirty one, and otherwise the earliest ward in their list.
- Within a ward, an isolated patient gets the smallest empty room. Others get a bay that's in use, then an empty bay, and then a single room. Their own promise doesn't make a bay count as in use.
- A tie goes to the first room in the plan. In that room, it's the first clean bed, or else the last that's being cleaned, or else the first dirty one.
- A promise counts toward a room's restrictions as soon as it's made.
- Someone who was promised a dirty bed takes a suitable free one if that turns up first. They don't take one that's promised to someone else, so a later patient may be in bed before them.

**Transfers**
- A transfer is made only for someone who has been promised no bed, and only by a porter who has nobody to admit. The freed place is promised to them at once.
- The moved patient goes to a clean bed in another room, on any of their own wards. Their old bed has to be cleaned.
- The best move frees a clean bed. After that, it's on the waiter's earliest ward, and then it moves whoever has been moved least. A tie goes to the first bed in the plan.
- Nobody is moved in the minute that they reach a bed, or if they'd go home by the end of the trip.

**Staff**
- A job may be started in any minute of a shift, and is finished even if the shift ends. The first spare shift in the plan takes it.
- Promised beds are cleaned first, and then those that have been dirty longest, and a tie goes to the first bed in the plan. A cleaner isn't called off a job.
- Going home needs no porter.

**Discharges**
- A patient leaves after the first round at or after the minute that they're fit, plus their delay. Each draws their own delay, by the seed and their position in the plan. The habit is that of the ward where they were first put to bed, and a move doesn't change the time.

**Closures**
- A closure turns nobody out, even someone who is on their way. Anyone else who was promised a bed in the room goes back to the queue, and keeps their turn.
- A bed in a closed room counts as closed only once it's empty and clean. It's cleaned as usual.

**The plan**
- An arrival after the end of the run is ignored, and its journey is empty.
- Cleaning, trips and care take at least a minute. Times and counts can't be negative, or exceed 2,147,483,647, and nor can the run's length in minutes.
- A run lasts at least an hour, a room has at least one bed, and a patient lists at least one of the plan's wards. A round is a minute of the week, and a closure can't end before it starts. A shift starts at a minute of the day, and lasts from a minute to a day.

**The planner**
- It takes at most 1,000 wards, 36,500 days and ten million patients.
- Its table counts only the patients who arrive after two weeks of warm-up, even in "still waiting". The mean includes the waits that haven't ended, as far as they've gone, so it understates those of an overloaded hospital.
