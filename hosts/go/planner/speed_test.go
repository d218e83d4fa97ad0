package main

import (
	"math/rand"
	"syscall"
	"testing"
	"time"

	"bedplanning/beds"
)

// cost is the least processor time of three runs. Unlike the time on the clock, it hardly depends
// on what else the machine is doing.
func cost(t *testing.T, plan beds.Plan) time.Duration {
	used := func() time.Duration {
		var usage syscall.Rusage
		if err := syscall.Getrusage(syscall.RUSAGE_SELF, &usage); err != nil {
			t.Fatal(err)
		}
		return time.Duration(usage.Utime.Nano() + usage.Stime.Nano())
	}
	once := func() time.Duration {
		before := used()
		if _, err := beds.Simulate(plan); err != nil {
			t.Fatal(err)
		}
		return used() - before
	}
	return min(once(), once(), once())
}

// drawWards gives each patient their own list of wards, out of the plan's first few.
func drawWards(plan *beds.Plan, listed, outOf int) {
	random := rand.New(rand.NewSource(plan.Seed))
	for i := range plan.Arrivals {
		plan.Arrivals[i].Wards = random.Perm(outOf)[:listed]
	}
}

func TestPatientsWhoListDifferentWardsCostLittleMore(t *testing.T) {
	plan := invent(36, 60, 9, 1)
	alike := cost(t, plan)
	drawWards(&plan, 3, 36)
	if varied := cost(t, plan); varied > 4*alike {
		t.Errorf("the run went from %v to %v", alike, varied)
	}
}

// In each of these, the queue grows all through the run. If serving it cost more as it grew, eight
// times the days would take up to 64 times as long.
func TestTimeKeepsInStepWithTheLengthOfARun(t *testing.T) {
	const wards, shortDays = 12, 30
	shortages := map[string]func(*beds.Plan){
		"beds": func(plan *beds.Plan) {
			for i := range plan.Arrivals {
				plan.Arrivals[i].CareMinutes *= 2
			}
		},
		"beds on some wards": func(plan *beds.Plan) { drawWards(plan, 5, wards*2/3) },
		"side rooms": func(plan *beds.Plan) {
			for i := range plan.Arrivals {
				plan.Arrivals[i].Isolated = i%2 == 0
			}
		},
		"cleaners": func(plan *beds.Plan) { plan.Cleaners[0].People = 2 },
		"porters":  func(plan *beds.Plan) { plan.Porters = []beds.Shift{{Minutes: 12 * hour, People: 1}} },
	}
	for name, cause := range shortages {
		t.Run("too few "+name, func(t *testing.T) {
			costOf := func(days int) time.Duration {
				plan := invent(wards, days-warmUpDays, 6, 1)
				drawWards(&plan, 5, wards)
				cause(&plan)
				return cost(t, plan)
			}
			if short, long := costOf(shortDays), costOf(8*shortDays); long > 24*short {
				t.Errorf("eight times the days went from %v to %v", short, long)
			}
		})
	}
}
