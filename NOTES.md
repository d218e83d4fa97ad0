# Notes

## Rules that must always hold
1. A bed is never promised to two people, and nobody holds two beds.
2. Nobody is put in a bed that hasn't been cleaned since its last patient.
3. Nobody is placed on a ward that can't care for them, or in a room whose restrictions they or their roommates would break.
4. Nobody is moved more often than the limit, counting moves out. Every other move frees a place for someone who is waiting.
5. Occupied, reserved, dirty, closed and free beds always add up to the total.
6. Every unused minute of every bed has exactly one reason, and so does every minute of every wait. The reason is true.
7. Nobody waits for a bed while one that suits them is free.
8. No porter sets off to admit someone while an earlier arrival, of the same group and need of isolation, waits for a dirty bed on that ward.
9. Neither an exchange nor a move leaves anyone who had a promise without one.
10. An escalation room opens only for someone who has waited its trigger, and no minute passes while one could be opened.
11. Nobody is promised a bed in a room while it's stood down.
12. A patient who starts in a bed has no wait, and getting there uses no porter and none of their moves.
13. A plan that's saved and loaded gives the same report.
14. A year of 1,008 beds takes seconds, even while people wait beside beds that don't suit them.
15. Nobody is transferred to free a room that closes too soon. Such a move is *barred*, which is when a closure of the room, even one after the run's end, covers any minute from the move's start up to and including:
    - that same minute, if the move frees a clean bed and a second porter is spare, on any shift;
    - the end of its trip, if it frees a clean bed and no second porter is spare;
    - the later of the end of its trip and one ordinary cleaning from its start, if it frees no clean bed.

    A barred move is made as soon as it's allowed, if it's still wanted. Meanwhile the best of the other moves is made, and for its patient the rooms of the better, barred moves come last within a ward. That keeps them out of a room that's about to close. No other choice of a bed or a move looks ahead, and standing down isn't a closure.

## Other rules
**Beds**
- Beds, porters and cleaners go to patients in order of arrival, and a tie goes to the first in the plan. Someone whom no bed suits holds up nobody. There's no clinical priority, and nobody gives up waiting.
- A patient gets a clean bed on any of their wards before a dirty one, then an ordinary room before an escalation room, and then the earliest ward in their list.
- Within a ward, an isolated patient gets the smallest empty room. Others get a bay that's in use, then an empty bay, and then a single room. Their own promise doesn't make a bay count as in use.
- A tie goes to the first room in the plan. In that room, it's the first clean bed, or else the last that's being cleaned, or else the first dirty one.
- A dirty bed may be promised. It counts as dirty, and not as reserved, until it's clean.
- A promise counts toward a room's restrictions as soon as it's made.
- Someone who was promised a dirty bed takes a suitable free one if that turns up first. They get one that's promised to someone else only by an exchange.
- Within a minute, vacant beds are handed out, then promises are exchanged, then porters are sent to admit, then transfers are made, then escalation rooms are opened, then patients are moved out of them, and then cleaners are sent. After each exchange, transfer, opening or move out, that order starts again. A porter who has set off isn't called back.

**Starting beds**
- A starting bed is named by its ward, room and bed, numbered as in the report. Its patient is admitted to it at minute 0, before anything else happens, wherever they come in the plan, and even if a closure covers that minute. The first census counts them as occupied and not as waiting.
- Their care counts from minute 0, they leave by the habit of that bed's ward, and they can be moved from minute 1.
- The plan is refused if their minute isn't 0, if the bed doesn't exist or is in an escalation room, if someone before them in the plan names the same bed, or if starting there would break rule 3. Of two who can't share a room, it's the later in the plan who is refused.
- The error is a `*StartError`, which names the first such arrival and says what's wrong. A number that's out of range anywhere else in the plan is reported ahead of it.

**Exchanges**
- Two waiting patients exchange promises if they're in the same group, both or neither need isolation, their beds are on the same ward, and only the later arrival's bed is clean. It doesn't matter how the later one came by it, so long as no porter has come for them.
- The earliest arrival who can exchange goes first, with the latest who qualifies.
- An exchange isn't a move. From that same minute, the later patient is like anyone else who was promised a dirty bed.

**Transfers**
- A transfer is one move, of one patient, that by itself frees a place for someone who is waiting. Patients are never moved in a chain, and never swap beds. Several unrelated transfers may be under way at once.
- The limit is one number for the plan, and counts the moves from bed to bed in one patient's stay. The trip to the first bed isn't a move.
- A transfer is made for someone who has been promised no bed, or who is stranded. They all take their turn by arrival.
- A patient is stranded while they're promised a dirty bed whose cleaning hasn't started, and no cleaner is on shift. A shift of no people doesn't count, nor does a cleaner who is finishing a job after hours. A move for them has to free a clean bed, and they give up the dirty one.
- A transfer is made only by a porter who has nobody to admit. The freed place is promised to the waiter at once.
- The moved patient goes to a clean bed in another room, on any of their own wards. Their old bed has to be cleaned.
- The best move frees a clean bed. After that, it's on the waiter's earliest ward, and then it moves whoever has been moved least. A tie goes to the first bed in the plan, whether or not either room is an escalation room.
- Nobody is moved in the minute that they reach a bed, or if they'd go home by the end of the trip.

**Staff**
- A job may be started in any minute of a shift, and is finished even if the shift ends. The first spare shift in the plan takes it.
- Promised beds are cleaned first, and then those that have been dirty longest, and a tie goes to the first bed in the plan. A cleaner isn't called off a job.
- Going home needs no porter.

**Discharges**
- A habit is the times of a ward's rounds, and the delays between a round's decision and the patient leaving.
- A patient leaves after the first round at or after the minute that they're fit, plus their delay. Each draws their own delay, by the seed and their position in the plan. The habit is that of the ward where they were first put to bed, and a move doesn't change the time.

**Closures**
- A closure turns nobody out, even someone who is on their way. Anyone else who was promised a bed in the room goes back to the queue, and keeps their turn.
- A bed in a closed room counts as closed only once it's empty and clean. It's cleaned as usual.

**Escalation rooms**
- Any room may be one, whatever its restriction and closures. It starts stood down.
- While it's stood down, its beds are still cleaned. An empty clean one counts as closed in the census. Its reason is "stood down", or "closed" during a closure.
- It opens for someone who has been promised no bed or is stranded, once its trigger has passed since they arrived. It can't be in a closure, and has to have a clean bed that's nobody's and would suit them.
- The earliest such arrival goes first. They get the room on their earliest ward, and then the first in the plan. They're promised its first such bed at once, and give up any dirty one. That promise can be exchanged like any other.
- While it's open, anyone may use it, however short their wait, and so may a transfer.
- It stands down exactly its length after opening, even if a closure came between. That acts as the start of a closure does. It may open again, even in that minute, which is reported as another opening.
- A patient in bed in a stood-down room, in a closure or not, is moved out to their best clean bed in an ordinary room, once there is one and a porter is spare. The earliest arrival who can be moved goes first.
- A move out is among the patient's moves, but isn't a transfer. The rules on a transfer's timing, cleaning and leaving time apply.
- A room is staffed while it hasn't stood down, even in a closure, and while anyone is in it or on their way to it. Someone who is moved out leaves it when their trip starts.

**Reasons and causes**
- If isolation and a group both keep a waiter out, the bed's reason is "blocked by isolation" or "not private".
- "Room closed" is only for someone who has been promised no bed, and comes ahead of no bed, wrong ward and room restriction. The closed room's bed has to be nobody's, and may be dirty.
- A stood-down room plays no part in the cause of anyone's wait, even "room closed".
- In Go, the causes and the reasons are numbered from 0, and end with "room closed" and "stood down".

**The plan**
- A plan with an arrival and no wards is refused, by an error that names the arrival and says that there are no wards. A plan with neither runs.
- An arrival after the end of the run is ignored, and its journey is empty.
- Cleaning, trips, care and an escalation room's length take at least a minute. Times and counts can't be negative, or exceed 2,147,483,647, and nor can the run's length in minutes.
- A run lasts at least an hour, a room has at least one bed, and a patient lists at least one of the plan's wards. A round is a minute of the week, and a closure can't end before it starts. A shift starts at a minute of the day, and lasts from a minute to a day.
- A restriction is saved as `"one group"`, `"mixed"`, or `{"Only":3}` with its group's number. One that's missing or `null` loads as one group at a time. Anything else fails to load, including `{}`, `"Mixed"`, `{"only":3}`, `{"Only":3.0}` and a repeated key.

**The planner**
- It takes at most 1,000 wards, 36,500 days and ten million patients.
- Its table counts only the patients who arrive after two weeks of warm-up, even in "still waiting".
- Its fifth way adds an escalation bay of four to each ward, with a trigger of 240 minutes and a length of 720.
- A wait of over four or twelve hours includes the trip, and counts even if it hasn't ended. "Transfers" leaves out moves out.
- Its staffed escalation hours are added up over the rooms, and leave out the warm-up.
