package main

import (
	"testing"

	"bedplanning/beds"
)

// A year of 1,008 beds. When it's overloaded, tens of thousands are waiting by the end.
func TestALargeHospitalsBooksBalance(t *testing.T) {
	const wards, bedCount = 36, 36 * 28
	for name, arrivals := range map[string]float64{"busy": 6, "overloaded": 9} {
		t.Run(name, func(t *testing.T) {
			t.Parallel()
			plan := invent(wards, 365, arrivals, 1)
			plan.MemoryLimit = 512 << 20
			report, err := beds.Simulate(plan)
			if err != nil {
				t.Fatal(err)
			}

			for i, h := range report.Hours {
				c, minutes := h.Census, 0
				for _, share := range h.BedMinutes {
					minutes += share
				}
				if c.Occupied+c.Reserved+c.Dirty+c.Closed+c.Free != bedCount || minutes != bedCount*hour {
					t.Fatalf("hour %d is %+v", i, h)
				}
			}
			for patient, journey := range report.Journeys {
				waitEnded := plan.Hours * hour
				if journey.Admitted != nil {
					waitEnded = *journey.Admitted
				}
				if journey.Wait.Total() != waitEnded-plan.Arrivals[patient].Minute || journey.Moves > plan.MoveLimit {
					t.Fatalf("patient %d has %+v", patient, journey)
				}
			}
		})
	}
}
