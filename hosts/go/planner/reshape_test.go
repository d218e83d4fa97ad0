package main

import (
	"math/rand"

	"bedplanning/beds"
)

// These reshape a plan from invent, in place, for the timed tests. Those for rooms come first, and
// then those for patients.

// closeOften shuts one side room on each ward for a third of every period, each at its own time.
func closeOften(plan *beds.Plan, period int) {
	for i, ward := range plan.Wards {
		room := &ward.Rooms[len(ward.Rooms)-1]
		for from := i; from < plan.Hours*hour; from += period {
			room.Closures = append(room.Closures, beds.Period{From: from, Until: from + period/3})
		}
	}
}

// keepRooms keeps every room for one group.
func keepRooms(plan *beds.Plan, groupOf func(ward, room int) int) {
	for w, ward := range plan.Wards {
		for r := range ward.Rooms {
			ward.Rooms[r].Restriction = beds.Only(groupOf(w, r))
		}
	}
}

func alternately(ward, room int) int { return (ward + room) % 2 }

// joinWards makes each run of this many wards into one.
func joinWards(plan *beds.Plan, size int) {
	joined := make([]beds.Ward, len(plan.Wards)/size)
	for w, ward := range plan.Wards {
		joined[w/size] = beds.Ward{Rooms: append(joined[w/size].Rooms, ward.Rooms...), Habit: ward.Habit}
	}
	plan.Wards = joined
}

// drawWards gives each patient their own list of wards, out of the plan's first few.
func drawWards(plan *beds.Plan, listed, outOf int) {
	random := rand.New(rand.NewSource(plan.Seed))
	for i := range plan.Arrivals {
		plan.Arrivals[i].Wards = random.Perm(outOf)[:listed]
	}
}

// listWards has each patient list that many wards, starting with their own.
func listWards(plan *beds.Plan, count int) {
	for i, arrival := range plan.Arrivals {
		plan.Arrivals[i].Wards = wardsFrom(arrival.Wards[0], count)
	}
}

// wardsFrom is the plan's first few wards, from one of them onward and then round from ward 0.
func wardsFrom(first, count int) (wards []int) {
	for i := range count {
		wards = append(wards, (first+i)%count)
	}
	return wards
}

// makeMen makes that many of every ten patients men, and the rest women.
func makeMen(plan *beds.Plan, inTen int) {
	for i := range plan.Arrivals {
		plan.Arrivals[i].Group = women
		if i%10 < inTen {
			plan.Arrivals[i].Group = men
		}
	}
}

func isolateOneIn(plan *beds.Plan, count int) {
	for i := range plan.Arrivals {
		plan.Arrivals[i].Isolated = i%count == 0
	}
}

// addOutsider adds a patient who is neither of the groups that rooms are kept for.
func addOutsider(plan *beds.Plan) {
	outsider := beds.Arrival{Wards: wardsFrom(0, len(plan.Wards)), Group: 2, CareMinutes: 60}
	plan.Arrivals = append(plan.Arrivals, outsider)
}

// fillBeds starts a patient in every bed, with women and men in alternate rooms.
func fillBeds(plan *beds.Plan) {
	for w, ward := range plan.Wards {
		for r, room := range ward.Rooms {
			for b := range room.Beds {
				plan.Arrivals = append(plan.Arrivals, beds.Arrival{
					Wards:       []int{w},
					Group:       r % 2,
					CareMinutes: 1 + len(plan.Arrivals)*37%(5*day),
					StartingBed: &beds.StartingBed{Ward: w, Room: r, Bed: b},
				})
			}
		}
	}
}
