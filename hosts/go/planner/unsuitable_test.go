package main

import (
	"fmt"
	"math/rand"
	"slices"
	"testing"

	"bedplanning/beds"
)

// In these hospitals, people wait beside many free beds that don't suit them. The search for a
// transfer then runs at every step, and mostly finds nothing.

func expectMovesToCostLittle(t *testing.T, plan beds.Plan) {
	withoutMoves := plan
	withoutMoves.MoveLimit = 0
	expectCostWithin(t, 4, withoutMoves, plan)
}

// wardsFrom is the plan's first few wards, from one of them onward and then round from ward 0.
func wardsFrom(first, count int) (wards []int) {
	for i := range count {
		wards = append(wards, (first+i)%count)
	}
	return wards
}

func listWards(plan *beds.Plan, count int) {
	for i, arrival := range plan.Arrivals {
		plan.Arrivals[i].Wards = wardsFrom(arrival.Wards[0], count)
	}
}

func keepRooms(plan *beds.Plan, groupOf func(ward, room int) int) {
	for w, ward := range plan.Wards {
		for r := range ward.Rooms {
			ward.Rooms[r].Restriction = beds.Only(groupOf(w, r))
		}
	}
}

func alternately(ward, room int) int { return (ward + room) % 2 }

// addOutsider adds a patient who is neither of the groups that rooms are kept for.
func addOutsider(plan *beds.Plan) {
	outsider := beds.Arrival{Wards: wardsFrom(0, len(plan.Wards)), Group: 2, CareMinutes: 60}
	plan.Arrivals = append(plan.Arrivals, outsider)
}

func makeMen(plan *beds.Plan, inTen int) {
	for i := range plan.Arrivals {
		plan.Arrivals[i].Group = women
		if i%10 < inTen {
			plan.Arrivals[i].Group = men
		}
	}
}

func isolateOneIn(plan *beds.Plan, count int) {
	for i := range plan.Arrivals {
		plan.Arrivals[i].Isolated = i%count == 0
	}
}

// aYear is a year of 1,008 beds, whose patients list every ward.
func aYear(arrivalsPerWardDay float64) beds.Plan {
	plan := invent(36, 365-warmUpDays, arrivalsPerWardDay, 1)
	listWards(&plan, 36)
	return plan
}

func TestAYearWithAPatientWhomNoRoomSuits(t *testing.T) {
	plan := aYear(4)
	keepRooms(&plan, alternately)
	addOutsider(&plan)
	expectMovesToCostLittle(t, plan)

	report, err := beds.Simulate(plan)
	if err != nil {
		t.Fatal(err)
	}
	if slices.ContainsFunc(report.Journeys, func(journey beds.Journey) bool { return journey.Moves > 0 }) {
		t.Error("someone was moved")
	}
}

func TestAYearWithTooFewRoomsForMen(t *testing.T) {
	plan := aYear(6)
	keepRooms(&plan, alternately)
	makeMen(&plan, 7)
	expectMovesToCostLittle(t, plan)
}

func TestAYearWithManyIsolatedPatients(t *testing.T) {
	plan := aYear(6)
	isolateOneIn(&plan, 3)
	expectMovesToCostLittle(t, plan)
}

// joinWards makes each run of this many wards into one.
func joinWards(plan *beds.Plan, size int) {
	joined := make([]beds.Ward, len(plan.Wards)/size)
	for w, ward := range plan.Wards {
		joined[w/size] = beds.Ward{Rooms: append(joined[w/size].Rooms, ward.Rooms...), Habit: ward.Habit}
	}
	plan.Wards = joined
}

// drawHospital is a month of 1,008 beds, with any mix of the reasons that a bed may not suit someone.
func drawHospital(seed int64) beds.Plan {
	random := rand.New(rand.NewSource(seed))
	plan := invent(36, 30-warmUpDays, float64(4+random.Intn(4)), seed)
	plan.MoveLimit = 1 + random.Intn(3)
	makeMen(&plan, 5+random.Intn(4))
	isolateOneIn(&plan, 2+random.Intn(12))
	if random.Intn(3) == 0 {
		addEscalationBays(&plan)
	}
	switch random.Intn(3) {
	case 0:
		keepRooms(&plan, alternately)
	case 1:
		keepRooms(&plan, func(ward, _ int) int { return ward / 18 })
	}

	// Nobody may list the last few wards.
	joinWards(&plan, []int{1, 1, 4, 36}[random.Intn(4)])
	wanted := len(plan.Wards) - random.Intn(1+len(plan.Wards)/4)
	drawWards(&plan, wanted-random.Intn(1+wanted/2), wanted)
	if random.Intn(2) == 0 {
		addOutsider(&plan)
	}
	return plan
}

func TestMovesCostLittleWhateverMakesBedsUnsuitable(t *testing.T) {
	for seed := range int64(20) {
		t.Run(fmt.Sprint("seed ", seed), func(t *testing.T) { expectMovesToCostLittle(t, drawHospital(seed)) })
	}
}
