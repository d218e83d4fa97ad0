package main

import (
	"syscall"
	"testing"
	"time"

	"bedplanning/beds"
)

// cost is the processor time of a run.
func cost(t *testing.T, plan beds.Plan) time.Duration {
	used := func() time.Duration {
		var usage syscall.Rusage
		if err := syscall.Getrusage(syscall.RUSAGE_SELF, &usage); err != nil {
			t.Fatal(err)
		}
		return time.Duration(usage.Utime.Nano() + usage.Stime.Nano())
	}
	before := used()
	if _, err := beds.Simulate(plan); err != nil {
		t.Fatal(err)
	}
	return used() - before
}

// expectCostWithin times the two plans side by side. A shared machine's speed can halve from one
// run to the next, so it has three tries.
func expectCostWithin(t *testing.T, factor time.Duration, base, other beds.Plan) {
	for range 3 {
		baseCost, otherCost := cost(t, base), cost(t, other)
		if otherCost <= factor*baseCost {
			return
		}
		t.Logf("the run went from %v to %v", baseCost, otherCost)
	}
	t.Errorf("that's more than %d times as long", factor)
}

func TestPatientsWhoListDifferentWardsCostLittleMore(t *testing.T) {
	alike, varied := invent(36, 60, 9, 1), invent(36, 60, 9, 1)
	drawWards(&varied, 3, 36)
	expectCostWithin(t, 4, alike, varied)
}

// Nobody is ever admitted, so each patient waits through all the closures that follow their arrival.
// If those were counted one by one for each list of wards, time would grow with the square of a run.
func TestClosuresCostLittleMoreIfPatientsListDifferentWards(t *testing.T) {
	const wards = 20
	planOf := func(listed int) beds.Plan {
		plan := invent(wards, 60, 30, 1)
		plan.Porters = nil
		for i := range plan.Wards {
			plan.Wards[i].Rooms = []beds.Room{{Beds: 1}}
		}
		drawWards(&plan, listed, wards)
		closeOften(&plan, hour)
		return plan
	}
	expectCostWithin(t, 4, planOf(wards), planOf(wards/2))
}

func TestTimeKeepsInStepWithOneRoomsClosures(t *testing.T) {
	planOf := func(days int) beds.Plan {
		plan := invent(1, days-warmUpDays, 9, 1)
		closeOften(&plan, hour)
		return plan
	}
	expectCostWithin(t, 24, planOf(365), planOf(8*365))
}

// In each of these, the queue grows all through the run. If serving it cost more as it grew, eight
// times the days would take up to 64 times as long.
func TestTimeKeepsInStepWithTheLengthOfARun(t *testing.T) {
	const wards, shortDays = 12, 30
	shortages := map[string]func(*beds.Plan){
		"beds": func(plan *beds.Plan) {
			for i := range plan.Arrivals {
				plan.Arrivals[i].CareMinutes *= 2
			}
		},
		"beds on some wards": func(plan *beds.Plan) { drawWards(plan, 5, wards*2/3) },
		"side rooms": func(plan *beds.Plan) {
			for i := range plan.Arrivals {
				plan.Arrivals[i].Isolated = i%2 == 0
			}
		},
		"cleaners": func(plan *beds.Plan) { plan.Cleaners[0].People = 2 },
		"open rooms": func(plan *beds.Plan) {
			plan.Cleaners[0].People = 2
			closeOften(plan, 3*hour)
		},
		"porters": func(plan *beds.Plan) { plan.Porters = []beds.Shift{{Minutes: 12 * hour, People: 1}} },
	}
	for name, cause := range shortages {
		for suffix, change := range map[string]func(*beds.Plan){"": func(*beds.Plan) {}, " with escalation bays": addEscalationBays} {
			t.Run("too few "+name+suffix, func(t *testing.T) {
				planOf := func(days int) beds.Plan {
					plan := invent(wards, days-warmUpDays, 6, 1)
					drawWards(&plan, 5, wards)
					cause(&plan)
					change(&plan)
					return plan
				}
				expectCostWithin(t, 24, planOf(shortDays), planOf(8*shortDays))
			})
		}
	}
}

// With no porters, the queue only grows. The bay either opens again in every minute, or stays stood
// down while everyone waits for its trigger.
func TestTimeKeepsInStepWhateverTheTriggerAndLength(t *testing.T) {
	for _, trigger := range []int{0, 1000 * day} {
		planOf := func(days int) beds.Plan {
			plan := invent(1, days-warmUpDays, 100, 1)
			plan.Porters = nil
			plan.Wards[0].Rooms = []beds.Room{{Beds: 2, Escalation: &beds.Escalation{Trigger: trigger, Length: 1}}}
			return plan
		}
		expectCostWithin(t, 24, planOf(20), planOf(8*20))
	}
}

// If each start were checked against all the others, eight times the beds would take 64 times as long.
func TestTimeKeepsInStepWithTheBedsThatStartFull(t *testing.T) {
	planOf := func(wards int) beds.Plan {
		plan := invent(wards, 0, 0, 1)
		plan.Hours = 1
		fillBeds(&plan)
		return plan
	}
	expectCostWithin(t, 24, planOf(1000), planOf(8*1000))
}
