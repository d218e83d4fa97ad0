package main

import (
	"math"
	"math/rand"

	"bedplanning/beds"
)

const (
	hour = 60
	day  = 24 * hour

	women = 0
	men   = 1

	// The hospital starts empty, so these days are run first and left out of the results.
	warmUpDays = 14
)

// invent makes up a hospital with wards of 28 beds, and the patients who come to it.
func invent(wards, days int, arrivalsPerWardDay float64, seed int64) beds.Plan {
	teams := (wards + 3) / 4
	plan := beds.Plan{
		Hours:    (warmUpDays + days) * 24,
		Arrivals: inventArrivals(wards, warmUpDays+days, arrivalsPerWardDay, seed),
		Cleaners: []beds.Shift{{Start: 7 * hour, Minutes: 11 * hour, People: 2 * teams}},
		Porters: []beds.Shift{
			{Start: 8 * hour, Minutes: 12 * hour, People: 2 * teams},
			{Start: 20 * hour, Minutes: 12 * hour, People: teams},
		},
		CleanMinutes:     35,
		DeepCleanMinutes: 90,
		TripMinutes:      20,
		MoveLimit:        1,
		Seed:             seed,
	}
	for range wards {
		plan.Wards = append(plan.Wards, beds.Ward{
			Rooms: []beds.Room{{Beds: 6}, {Beds: 6}, {Beds: 4}, {Beds: 4}, {Beds: 4}, {Beds: 1}, {Beds: 1}, {Beds: 1}, {Beds: 1}},
			Habit: beds.Habit{Rounds: daily(11 * hour), Delays: []int{3 * hour, 5 * hour, 6 * hour, 8 * hour}},
		})
	}

	// One bay is shut for repairs for the first three days that count.
	plan.Wards[0].Rooms[2].Closures = []beds.Period{{From: warmUpDays * day, Until: (warmUpDays + 3) * day}}
	return plan
}

// daily is a round at the same minute of each day of the week.
func daily(minute int) (rounds []int) {
	for weekday := range 7 {
		rounds = append(rounds, weekday*day+minute)
	}
	return rounds
}

func inventArrivals(wards, days int, perWardDay float64, seed int64) []beds.Arrival {
	random := rand.New(rand.NewSource(seed))
	arrivals := make([]beds.Arrival, int(perWardDay*float64(wards*days)))
	for i := range arrivals {
		// Demand peaks in the early afternoon.
		timeOfDay := int(14*hour+random.NormFloat64()*5*hour+10*day) % day
		home := random.Intn(wards)
		arrivals[i] = beds.Arrival{
			Minute:      random.Intn(days)*day + timeOfDay,
			Wards:       []int{home},
			Group:       []int{women, men}[random.Intn(2)],
			Isolated:    random.Float64() < 0.08,
			CareMinutes: 1 + int(2.5*day*math.Exp(0.7*random.NormFloat64())),
		}
		if random.Float64() < 0.5 {
			arrivals[i].Wards = append(arrivals[i].Wards, (home+1)%wards)
		}
	}
	return arrivals
}
