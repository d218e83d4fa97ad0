package beds_test

import (
	"fmt"
	"log"

	"bedplanning/beds"
)

func ExampleSimulate() {
	const women, men = 0, 1
	allDay := []beds.Shift{{Start: 0, Minutes: 1440, People: 1}}
	report, err := beds.Simulate(beds.Plan{
		Hours: 24,
		Wards: []beds.Ward{{
			Rooms: []beds.Room{{Beds: 2, Restriction: beds.OneGroup()}},
			Habit: beds.Habit{Rounds: []int{10 * 60}, Delays: []int{120}}, // Monday at 10:00, then two hours.
		}},
		Arrivals: []beds.Arrival{
			{Minute: 0, Wards: []int{0}, Group: women, CareMinutes: 300},
			{Minute: 60, Wards: []int{0}, Group: men, CareMinutes: 3000},
		},
		Cleaners: allDay, Porters: allDay,
		CleanMinutes: 30, DeepCleanMinutes: 90, TripMinutes: 10, MoveLimit: 1,
	})
	if err != nil {
		log.Fatal(err)
	}

	wait := report.Journeys[1].Wait
	fmt.Println("waited", wait.Total(), "minutes,", wait[beds.WaitRoomRestriction], "of them for the room")
	for _, spell := range report.Beds[1].Spells {
		fmt.Println(spell.From, spell.Until, spell.Use)
	}
	// Output:
	// waited 670 minutes, 660 of them for the room
	// 0 60 no demand
	// 60 720 other group
	// 720 730 patient on the way
	// 730 1440 occupied
}
