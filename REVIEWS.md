# Reviews

## 2027-01-08, after starting beds
No bug was found.

**What was tried,** all through the Go package:
- A new model of NOTES.md, which steps through every minute, on 60,000 random plans. They had starting beds, closures, escalation rooms, repeated wards, empty shifts and many ties, and 600 ran for a month. It agreed with the library on every field of every report, and on who was named in the 3,540 refused starts. Each ward had at most one delay, so the draw was tried separately: it's even, and unrelated from one seed to the next.
- 12,000 calls from eight goroutines, with memory limits that stopped many of them partway. Each gave the usual report or `ErrOutOfMemory`, and memory didn't grow. The largest room and the longest run are stopped by a limit too.
- A year of 1,008 beds: full at the start, overloaded, short of staff, all on one ward, and with everyone arriving at once. Most took 1 to 9 s. The slowest took about 20 s: one with 20 groups, and one with three cleaners in which every patient lists all 36 wards.
- The planner with no patients, 100 years, 1,000 wards, heavy overload and bad options.

**For the owner to decide.** Each of these follows NOTES.md, but could hurt a bed team. Unless it says otherwise, there's one ward, with one porter and one cleaner all day, a trip of 10 minutes and a move limit of 1.
1. **Some real bed boards can't be run.** Two isolated patients who start in a bay of two are refused, as are a woman and a man in a single-sex bay. Making the bay mixed lets the second pair in, but it then stays mixed for the whole run, which understates the waits for room restriction. The first pair can't be run without changing who is isolated, or the rooms. This is the open question in NOTES.md.
2. **A shortage of porters can be reported as a room restriction.** Take the starting-bed ticket's case 4: a woman starts in a bay of two, a single is kept for women, and a man arrives at 0. If the porter starts at 480, he waits 500 minutes and not 21. The report gives 480 to "room restriction" and only 10 to "porter", and calls both empty beds "other group". README.md warns of this, but the planner's table doesn't.
3. **An escalation room is opened and staffed when no porter can bring anyone.** The only ordinary bed is taken, an escalation single has a trigger of 60 and a length of 120, a patient arrives at 0, and the porter starts at 480. The room is opened four times for that one patient, and is staffed for 420 minutes before she sets off. That raises both the count of openings and the staffed hours.
4. **A move limit of 0 also stops moves out.** With the porter there all day, and the ordinary bed clean from 330, that same escalation single is staffed for 270 minutes with a limit of 1, and for 1,380 with a limit of 0. So a caller can't turn off transfers alone, to see what they're worth in a hospital with escalation rooms.
5. **A patient who is already fit can't start in a bed as such.** With no care left, the plan is refused. With one minute, and a round at 11:00 and a delay of three hours, she stays until 14:00, even if yesterday's round had already let her go. Every run also starts at 00:00 on a Monday, so a board from any other time needs its rounds and shifts moved by hand.

**What's called proved.** With the code changed so that no porter is sent to admit anyone, no cleaner is sent, and each shift starts with one person busy, the claims of the functions that do those jobs were still proved. README.md didn't make it plain that those are only tested, and now does.
