package main

import (
	"fmt"
	"math/rand"
	"slices"
	"testing"

	"bedplanning/beds"
)

// In these hospitals, people wait beside many free beds that don't suit them. The search for a
// transfer then runs at every step, and mostly finds nothing.

func expectMovesToCostLittle(t *testing.T, plan beds.Plan) {
	withoutMoves := plan
	withoutMoves.MoveLimit = 0
	expectCostWithin(t, 4, withoutMoves, plan)
}

// aYear is a year of 1,008 beds, whose patients list every ward.
func aYear(arrivalsPerWardDay float64) beds.Plan {
	plan := invent(36, 365-warmUpDays, arrivalsPerWardDay, 1)
	listWards(&plan, 36)
	return plan
}

func TestAYearWithAPatientWhomNoRoomSuits(t *testing.T) {
	plan := aYear(4)
	keepRooms(&plan, alternately)
	addOutsider(&plan)
	expectMovesToCostLittle(t, plan)

	report, err := beds.Simulate(plan)
	if err != nil {
		t.Fatal(err)
	}
	if slices.ContainsFunc(report.Journeys, func(journey beds.Journey) bool { return journey.Moves > 0 }) {
		t.Error("someone was moved")
	}
}

func TestAYearWithTooFewRoomsForMen(t *testing.T) {
	plan := aYear(6)
	keepRooms(&plan, alternately)
	makeMen(&plan, 7)
	expectMovesToCostLittle(t, plan)
}

func TestAYearWithManyIsolatedPatients(t *testing.T) {
	plan := aYear(6)
	isolateOneIn(&plan, 3)
	expectMovesToCostLittle(t, plan)
}

// drawHospital is a month of 1,008 beds, with any mix of the reasons that a bed may not suit someone.
func drawHospital(seed int64) beds.Plan {
	random := rand.New(rand.NewSource(seed))
	plan := invent(36, 30-warmUpDays, float64(4+random.Intn(4)), seed)
	plan.MoveLimit = 1 + random.Intn(3)
	makeMen(&plan, 5+random.Intn(4))
	isolateOneIn(&plan, 2+random.Intn(12))
	if random.Intn(3) == 0 {
		addEscalationBays(&plan)
	}
	switch random.Intn(3) {
	case 0:
		keepRooms(&plan, alternately)
	case 1:
		keepRooms(&plan, func(ward, _ int) int { return ward / 18 })
	}

	// Nobody may list the last few wards.
	joinWards(&plan, []int{1, 1, 4, 36}[random.Intn(4)])
	wanted := len(plan.Wards) - random.Intn(1+len(plan.Wards)/4)
	drawWards(&plan, wanted-random.Intn(1+wanted/2), wanted)
	if random.Intn(2) == 0 {
		addOutsider(&plan)
	}
	return plan
}

func TestMovesCostLittleWhateverMakesBedsUnsuitable(t *testing.T) {
	for seed := range int64(20) {
		t.Run(fmt.Sprint("seed ", seed), func(t *testing.T) { expectMovesToCostLittle(t, drawHospital(seed)) })
	}
}
