package main

import (
	"math/rand"
	"syscall"
	"testing"
	"time"

	"bedplanning/beds"
)

// cost is the least processor time of three runs. Unlike the time on the clock, it hardly depends
// on what else the machine is doing.
func cost(t *testing.T, plan beds.Plan) time.Duration {
	used := func() time.Duration {
		var usage syscall.Rusage
		if err := syscall.Getrusage(syscall.RUSAGE_SELF, &usage); err != nil {
			t.Fatal(err)
		}
		return time.Duration(usage.Utime.Nano() + usage.Stime.Nano())
	}
	once := func() time.Duration {
		before := used()
		if _, err := beds.Simulate(plan); err != nil {
			t.Fatal(err)
		}
		return used() - before
	}
	return min(once(), once(), once())
}

// drawWards gives each patient their own list of wards, out of the plan's first few.
func drawWards(plan *beds.Plan, listed, outOf int) {
	random := rand.New(rand.NewSource(plan.Seed))
	for i := range plan.Arrivals {
		plan.Arrivals[i].Wards = random.Perm(outOf)[:listed]
	}
}

func TestPatientsWhoListDifferentWardsCostLittleMore(t *testing.T) {
	plan := invent(36, 60, 9, 1)
	alike := cost(t, plan)
	drawWards(&plan, 3, 36)
	if varied := cost(t, plan); varied > 4*alike {
		t.Errorf("the run went from %v to %v", alike, varied)
	}
}
