# Reviews

## 2027-01-08, after starting beds
No bug was found.

**What was tried,** all through the Go package:
- A new model of NOTES.md, which steps through every minute, on 60,000 random plans. They had starting beds, closures, escalation rooms, repeated wards, empty shifts and many ties, and 600 ran for a month. It agreed with the library on every field of every report, and on who was named in the 3,540 refused starts. Each ward had at most one delay, so the draw was tried separately: it's even, and unrelated from one seed to the next.
- 12,000 calls from eight goroutines, with memory limits that stopped many of them partway. Each gave the usual report or `ErrOutOfMemory`, and memory didn't grow. The largest room and the longest run are stopped by a limit too.
- A year of 1,008 beds: full at the start, overloaded, short of staff, all on one ward, and with everyone arriving at once. Most took 1 to 9 s. The slowest took about 20 s: one with 20 groups, and one with three cleaners in which every patient lists all 36 wards.
- The planner with no patients, 100 years, 1,000 wards, heavy overload and bad options.

**For the owner to decide.** Each of these follows NOTES.md, but could hurt a bed team. Unless it says otherwise, there's one ward, with one porter and one cleaner all day, a trip of 10 minutes and a move limit of 1.
1. **Some real bed boards can't be run.** Two isolated patients who start in a bay of two are refused, as are a woman and a man in a single-sex bay. Making the bay mixed lets the second pair in, but it then stays mixed for the whole run, which understates the waits for room restriction. The first pair can't be run without changing who is isolated, or the rooms. This is the open question in NOTES.md.
2. **A shortage of porters can be reported as a room restriction.** Take the starting-bed ticket's case 4: a woman starts in a bay of two, a single is kept for women, and a man arrives at 0. If the porter starts at 480, he waits 500 minutes and not 21. The report gives 480 to "room restriction" and only 10 to "porter", and calls both empty beds "other group". README.md warns of this, but the planner's table doesn't.
3. **An escalation room is opened and staffed when no porter can bring anyone.** The only ordinary bed is taken, an escalation single has a trigger of 60 and a length of 120, a patient arrives at 0, and the porter starts at 480. The room is opened four times for that one patient, and is staffed for 420 minutes before she sets off. That raises both the count of openings and the staffed hours.
4. **A move limit of 0 also stops moves out.** With the porter there all day, and the ordinary bed clean from 330, that same escalation single is staffed for 270 minutes with a limit of 1, and for 1,380 with a limit of 0. So a caller can't turn off transfers alone, to see what they're worth in a hospital with escalation rooms.
5. **A patient who is already fit can't start in a bed as such.** With no care left, the plan is refused. With one minute, and a round at 11:00 and a delay of three hours, she stays until 14:00, even if yesterday's round had already let her go. Every run also starts at 00:00 on a Monday, so a board from any other time needs its rounds and shifts moved by hand.

**What's called proved.** With the code changed so that no porter is sent to admit anyone, no cleaner is sent, and each shift starts with one person busy, the claims of the functions that do those jobs were still proved. README.md didn't make it plain that those are only tested, and now does.

## 2027-01-08, a second look
One bug was found, in a run's time. No wrong answer was found.

**Bug: a year takes minutes if someone waits while many beds that don't suit them are free.** That's the situation which SPEC.md sets out to show. The input is the planner's year of 1,008 beds, with each room kept for women or for men, and patients who can go to any ward. In a test in hosts/go/planner:

```go
plan := invent(36, 351, 4, 1)
all := make([]int, 36)
for w, ward := range plan.Wards {
	all[w] = w
	for r := range ward.Rooms {
		ward.Rooms[r].Restriction = beds.Only((w + r) % 2)
	}
}
for i, arrival := range plan.Arrivals {
	plan.Arrivals[i].Wards = slices.Concat(all[arrival.Wards[0]:], all[:arrival.Wards[0]])
}
plan.Arrivals = append(plan.Arrivals, beds.Arrival{Wards: all, Group: 2, CareMinutes: 60})
```

It should take seconds. README.md says that such a year "takes about 5 seconds, even if it's badly overloaded", and warns only of many groups, or of patients who each have their own set of wards. Without the last line, which adds one patient whom no room suits, it took 2 s. With it, it took 149 s, and 115 s on a second run. It's also slow when everyone has rooms that could take them:

| Input | Time | With a move limit of 0 |
|-|-|-|
| As above. The hospital is 56% full, and nobody is moved | 149 s | 5 s, for the very same report |
| No extra patient, 6 arrivals a day in place of 4, and arrival `i` is a man if `i%10 < 7`, or else a woman | 101 s | 7 s |
| No extra patient or kept rooms, 6 arrivals a day, and just every third arrival is isolated | 42 s | 8 s |

**What else was tried,** all through the Go package:
- 5,000 random plans of up to 200 days, with several delays to a ward, each run again after changes that shouldn't matter: huge and negative group numbers, shifts and closures split into pieces, everything up to 500 hours later, an earlier end, and one more patient who waits for a ward with no rooms. The answers agreed, and each wait that was cut short added up.
- The times of six weeks of 1,008 beds, with only single rooms, only isolated patients, or a move limit of 100.
- The package's tests under the race detector and `cgocheck2`, and a caller in another module.
- The planner's memory in part-empty hospitals. `-wards 200 -days 60 -arrivals 4` took 239 MB. At that rate the longest such run that it allows would take about 40 GB, and not the 8 GB that `checkSize` says. That wasn't run.

**For the owner to decide.** None of these breaks NOTES.md. Staff, trips and the move limit are as in the review above, and cleaning takes 30 minutes.
1. **A plan that's saved as JSON loses its restrictions, with no error.** Go's `json.Marshal` writes each as `{}`, which is read back as `OneGroup()`. A man who waits all day beside a single kept for women is in it at 10, once the plan has been saved and loaded. Nothing says that a plan can be saved, but every other field survives.
2. **A transfer at night can use up the last clean bed, and help nobody.** There are three singles: one for anyone, one kept for women and one kept for men. The cleaner starts at 420. A woman starts in the first, and a man who leaves at 300 starts in the third. Another man arrives at 60, and she's moved for him, though nobody can clean her bed. He's in bed at 460, just as with a move limit of 0. A woman who arrives at 70 waits 450 minutes, and not 10.
3. **A transfer is made to free a room that closes before it can be used.** A woman starts in a bay of two that's closed from 65 to 1440, a single is kept for women, and a man arrives at 60. She's moved for him, which uses her only move and keeps the porter until 70. He loses his promise at 65, and waits all day.
4. **A deep clean holds up only the bed, and not the room.** An isolated patient leaves a bay of two at 100, and there are no cleaners. Someone else is in the next bed at 110. If a team clears the whole room for a deep clean, this understates what isolation costs.
5. **A caller that runs `go mod vendor` no longer builds.** The error is "lib/beds.h: No such file or directory".
