package beds

import (
	"errors"
	"fmt"
	"reflect"
	"strings"
	"sync"
	"testing"
)

// Neither is 0 or 1, so that a group which was dropped or read as a flag on its way to the library
// would change the answers.
const women, men = 7, 8

const day = 1440

func patient(minute, group, careMinutes int) Arrival {
	return Arrival{Minute: minute, Wards: []int{0}, Group: group, CareMinutes: careMinutes}
}

// oneDay has one ward, one cleaner and one porter.
func oneDay(rooms []Room, arrivals ...Arrival) Plan {
	allDay := []Shift{{Start: 0, Minutes: 1440, People: 1}}
	return Plan{
		Hours: 24, Wards: []Ward{{Rooms: rooms}}, Arrivals: arrivals, Cleaners: allDay, Porters: allDay,
		CleanMinutes: 30, DeepCleanMinutes: 90, TripMinutes: 10, MoveLimit: 1,
	}
}

func run(t *testing.T, plan Plan) *Report {
	t.Helper()
	report, err := Simulate(plan)
	if err != nil {
		t.Fatal(err)
	}
	return report
}

func expect[T any](t *testing.T, got, want T) {
	t.Helper()
	if !reflect.DeepEqual(got, want) {
		t.Errorf("got %+v, want %+v", got, want)
	}
}

func TestABedIsUsedCleanedAndUsedAgain(t *testing.T) {
	plan := oneDay([]Room{{Beds: 1}}, patient(0, women, 100), patient(5, men, 9999))
	plan.Arrivals[0].Isolated = true
	plan.Wards[0].Habit = Habit{Rounds: []int{600}, Delays: []int{45}}
	report := run(t, plan)
	expect(t, *report.Journeys[0].Left, 645)
	expect(t, *report.Journeys[1].Admitted, 745)
	expect(t, report.Journeys[1].Left, nil)
	expect(t, report.Hours[11].Census, Census{Dirty: 1})
	expect(t, report.Hours[11].Waiting, 1)
}

func TestEachRestriction(t *testing.T) {
	for restriction, want := range map[Restriction][2]bool{
		OneGroup(): {true, false},
		Mixed():    {true, true},
		Only(men):  {false, true},
	} {
		room := Room{Beds: 2, Restriction: restriction}
		journeys := run(t, oneDay([]Room{room}, patient(0, women, 9999), patient(0, men, 9999))).Journeys
		expect(t, [2]bool{journeys[0].Admitted != nil, journeys[1].Admitted != nil}, want)
	}
}

func TestAnUnusedBedHasAReason(t *testing.T) {
	report := run(t, oneDay([]Room{{Beds: 2}}, patient(0, women, 9999), patient(100, men, 9999)))
	first := 0
	expect(t, report.Beds, []Bed{
		{Bed: 0, Spells: []Spell{{0, 10, PatientOnTheWay, &first}, {10, 1440, Occupied, &first}}},
		{Bed: 1, Spells: []Spell{{0, 100, NoDemand, nil}, {100, 1440, OtherGroup, nil}}},
	})
	expect(t, report.Hours[1].BedMinutes, [UseCount]int{Occupied: 60, NoDemand: 40, OtherGroup: 20})
	expect(t, OtherGroup.String(), "other group")
}

// usesOf is what a bed did, in order.
func usesOf(bed Bed) (uses []Use) {
	for _, spell := range bed.Spells {
		uses = append(uses, spell.Use)
	}
	return uses
}

func TestEachStageOfABed(t *testing.T) {
	plan := oneDay([]Room{{Beds: 1, Closures: []Period{{From: 230, Until: day}}}}, patient(5, women, 50))
	plan.Porters = []Shift{{Start: 20, Minutes: 60, People: 1}}
	plan.Cleaners = []Shift{{Start: 200, Minutes: 60, People: 1}}
	expect(t, usesOf(run(t, plan).Beds[0]),
		[]Use{NoDemand, AwaitingPorter, PatientOnTheWay, Occupied, AwaitingCleaner, BeingCleaned, Closed})
}

func TestEachReasonThatAFreeBedIsNoUse(t *testing.T) {
	plan := oneDay([]Room{{Beds: 2}, {Beds: 2}},
		patient(0, women, 9999), patient(0, women, 9999), patient(50, women, 9999), patient(90, men, 9999))
	plan.Arrivals[0].Isolated = true
	plan.Arrivals[2].Isolated = true
	plan.Wards = append(plan.Wards, Ward{Rooms: []Room{{Beds: 1}}})
	report := run(t, plan)
	expect(t, usesOf(report.Beds[1]), []Use{NoDemand, BlockedByIsolation})
	expect(t, usesOf(report.Beds[3]), []Use{NoDemand, NotPrivate, OtherGroup})
	expect(t, usesOf(report.Beds[4]), []Use{NoDemand, WrongWard})
}

func TestEachUseAndCauseHasItsName(t *testing.T) {
	for value, name := range map[fmt.Stringer]string{
		Occupied: "occupied", AwaitingCleaner: "awaiting cleaner", BeingCleaned: "being cleaned",
		AwaitingPorter: "awaiting porter", PatientOnTheWay: "patient on the way", Closed: "closed",
		NoDemand: "no demand", WrongWard: "wrong ward", BlockedByIsolation: "blocked by isolation",
		NotPrivate: "not private", OtherGroup: "other group", StoodDown: "stood down",

		WaitNoBed: "no bed", WaitWrongWard: "wrong ward", WaitRoomRestriction: "room restriction",
		WaitCleaning: "cleaning", WaitPorter: "porter", WaitTrip: "trip", WaitRoomClosed: "room closed",
	} {
		expect(t, value.String(), name)
	}
}

func TestTheCensusCountsEachState(t *testing.T) {
	plan := oneDay([]Room{{Beds: 11}, {Beds: 4, Closures: []Period{{From: 0, Until: day}}}},
		patient(0, women, 9999), patient(0, women, 1), patient(0, women, 1), patient(0, women, 1),
		patient(30, women, 9999), patient(30, women, 9999))
	plan.Porters = []Shift{{Start: 0, Minutes: 1, People: 4}}
	plan.Cleaners = nil
	expect(t, run(t, plan).Hours[1].Census, Census{Occupied: 1, Reserved: 2, Dirty: 3, Closed: 4, Free: 5})
}

func TestABedGivesItsPositionsInThePlan(t *testing.T) {
	plan := oneDay([]Room{{Beds: 1}, {Beds: 2}})
	plan.Wards = append(plan.Wards, Ward{Rooms: []Room{{Beds: 1}}})
	var positions [][3]int
	for _, bed := range run(t, plan).Beds {
		positions = append(positions, [3]int{bed.Ward, bed.Room, bed.Bed})
	}
	expect(t, positions, [][3]int{{0, 0, 0}, {0, 1, 0}, {0, 1, 1}, {1, 0, 0}})
}

func TestEachCauseOfAWait(t *testing.T) {
	plan := oneDay([]Room{{Beds: 2}}, patient(0, women, 90), patient(1, men, 9999), patient(21, women, 79))
	plan.Wards = append(plan.Wards, Ward{Rooms: []Room{{Beds: 1}}})
	plan.Arrivals = append(plan.Arrivals, Arrival{Minute: 61, Wards: []int{1}, CareMinutes: 9999})
	plan.Porters = []Shift{{Start: 0, Minutes: 100, People: 1}, {Start: 135, Minutes: 1, People: 1}}
	wait := run(t, plan).Journeys[1].Wait
	expect(t, wait, Wait{
		WaitRoomRestriction: 30, WaitWrongWard: 40, WaitNoBed: 39, WaitCleaning: 20, WaitPorter: 5, WaitTrip: 10,
	})
	expect(t, wait.Total(), 144)
}

func TestAClosedRoom(t *testing.T) {
	report := run(t, oneDay([]Room{{Beds: 3, Closures: []Period{{From: 60, Until: 150}}}}))
	expect(t, report.Hours[1].Census, Census{Closed: 3})
	expect(t, report.Hours[2].BedMinutes, [UseCount]int{Closed: 90, NoDemand: 90})
}

func TestAWaitForAClosedRoom(t *testing.T) {
	bay := Room{Beds: 2, Closures: []Period{{From: 30, Until: 600}}}
	report := run(t, oneDay([]Room{bay}, patient(0, men, 290), patient(100, women, 9999)))
	expect(t, report.Journeys[1].Wait, Wait{WaitNoBed: 200, WaitRoomClosed: 300, WaitTrip: 10})
}

func TestEachCauseKeepsItsNumber(t *testing.T) {
	expect(t,
		[]Cause{WaitNoBed, WaitWrongWard, WaitRoomRestriction, WaitCleaning, WaitPorter, WaitTrip, WaitRoomClosed},
		[]Cause{0, 1, 2, 3, 4, 5, 6})
}

func TestEachUseKeepsItsNumber(t *testing.T) {
	expect(t,
		[]Use{
			Occupied, AwaitingCleaner, BeingCleaned, AwaitingPorter, PatientOnTheWay, Closed,
			NoDemand, WrongWard, BlockedByIsolation, NotPrivate, OtherGroup, StoodDown,
		},
		[]Use{0, 1, 2, 3, 4, 5, 6, 7, 8, 9, 10, 11})
}

// withSpareBay is two days on a ward with a single room, and then an escalation bay of two.
func withSpareBay(arrivals ...Arrival) Plan {
	plan := oneDay([]Room{{Beds: 1}, {Beds: 2, Escalation: &Escalation{Trigger: 240, Length: 720}}}, arrivals...)
	plan.Hours = 48
	return plan
}

func TestAnEscalationRoomStartsStoodDown(t *testing.T) {
	hour := run(t, withSpareBay()).Hours[0]
	expect(t, hour.Census, Census{Free: 1, Closed: 2})
	expect(t, hour.BedMinutes, [UseCount]int{NoDemand: 60, StoodDown: 120})
}

func TestAnEscalationRoomOpensAndOpensAgain(t *testing.T) {
	report := run(t, withSpareBay(patient(0, women, 9999), patient(1100, women, 9999), patient(60, women, 9999)))
	expect(t, report.Openings, []Opening{{Minute: 300, Room: 1, Patient: 2}, {Minute: 1340, Room: 1, Patient: 1}})
}

func TestAMoveOutIsNotATransfer(t *testing.T) {
	report := run(t, withSpareBay(patient(0, women, 590), patient(60, women, 300), patient(9999, women, 1), patient(70, women, 9999)))
	expect(t, report.MovesOut, []MoveOut{{Minute: 1020, Patient: 3, FromBed: 2, ToBed: 0}})
	expect(t, report.Journeys[3].Moves, 1)
	expect(t, len(report.Transfers), 0)
}

func TestEachEscalationRoomHasItsStaffing(t *testing.T) {
	plan := withSpareBay(Arrival{Wards: []int{1}, CareMinutes: 100})
	plan.Wards = append(plan.Wards, Ward{Rooms: plan.Wards[0].Rooms[1:]})
	report := run(t, plan)
	expect(t, report.Openings, []Opening{{Minute: 240, Ward: 1}})
	expect(t, report.Staffing, []Staffing{
		{Room: 1, Periods: []Period{}},
		{Ward: 1, Minutes: 720, Periods: []Period{{From: 240, Until: 960}}},
	})
}

func TestABadEscalationNamesItsWardRoomAndField(t *testing.T) {
	for escalation, want := range map[Escalation]RangeError{
		{Trigger: -1, Length: 720}: {Field: "wards[0].rooms[1].escalation.trigger", Value: -1, High: 1<<31 - 1},
		{Trigger: 240, Length: 0}:  {Field: "wards[0].rooms[1].escalation.length", Low: 1, High: 1<<31 - 1},
	} {
		plan := withSpareBay()
		plan.Wards[0].Rooms[1].Escalation = &escalation
		_, err := Simulate(plan)
		expect[error](t, err, &want)
	}
}

func TestATransferFreesABay(t *testing.T) {
	rooms := []Room{{Beds: 1, Restriction: Only(women)}, {Beds: 2}}
	plan := oneDay(rooms, patient(100, men, 9999), patient(0, women, 9999))
	report := run(t, plan)
	expect(t, report.Transfers, []Transfer{{Minute: 100, Patient: 1, ForPatient: 0, FromBed: 1, ToBed: 0}})
	expect(t, report.Journeys[1].Moves, 1)

	plan.MoveLimit = 0
	expect(t, run(t, plan).Journeys[0].Admitted, nil)
}

func TestAPatientIsMovedThroughTheirWardsUpToTheLimit(t *testing.T) {
	plan := oneDay(nil, Arrival{Wards: []int{3, 2, 1, 0}, CareMinutes: 9999})
	plan.Wards = nil
	for ward := range 4 {
		plan.Wards = append(plan.Wards, Ward{Rooms: []Room{{Beds: 1}}})
		plan.Arrivals = append(plan.Arrivals, Arrival{Minute: 400 - 100*ward, Wards: []int{ward}, CareMinutes: 9999})
	}
	plan.MoveLimit = 2
	expect(t, run(t, plan).Transfers, []Transfer{
		{Minute: 100, Patient: 0, ForPatient: 4, FromBed: 3, ToBed: 2},
		{Minute: 200, Patient: 0, ForPatient: 3, FromBed: 2, ToBed: 1},
	})
}

// inBed is a woman who starts in this bed, and stays beyond the run.
func inBed(ward, room, bed int) Arrival {
	return Arrival{Wards: []int{ward}, Group: women, CareMinutes: 9999, StartingBed: &StartingBed{ward, room, bed}}
}

func TestAPatientStartsInTheBedThatTheReportNumbersAlike(t *testing.T) {
	plan := oneDay([]Room{{Beds: 1}}, inBed(1, 2, 3), inBed(0, 0, 0))
	plan.Wards = append(plan.Wards, Ward{Rooms: []Room{{Beds: 1}, {Beds: 1}, {Beds: 4}}})
	plan.Porters = nil
	report := run(t, plan)
	zero := 0
	expect(t, report.Beds[6], Bed{Ward: 1, Room: 2, Bed: 3, Spells: []Spell{{0, day, Occupied, &zero}}})
	expect(t, report.Journeys, []Journey{{Admitted: &zero}, {Admitted: &zero}})
	expect(t, report.Hours[0].Census, Census{Occupied: 2, Free: 5})
	expect(t, report.Hours[0].Waiting, 0)
}

func TestABadStartNamesItsArrival(t *testing.T) {
	late := inBed(0, 0, 1)
	late.Minute = 5
	for want, arrival := range map[string]Arrival{
		"bed 2 of wards[0].rooms[0]: there's no such bed":                inBed(0, 0, 2),
		"bed 0 of wards[0].rooms[-1]: there's no such room":              inBed(0, -1, 0),
		"bed 0 of wards[1].rooms[0]: there's no such ward":               inBed(1, 0, 0),
		"bed 1 of wards[0].rooms[0]: their minute is 5, and has to be 0": late,
		"bed 0 of wards[0].rooms[1]: it's in an escalation room":         inBed(0, 1, 0),
		"bed 0 of wards[0].rooms[0]: arrivals[0] starts in the same bed": inBed(0, 0, 0),
	} {
		arrival.Wards = []int{0}
		rooms := []Room{{Beds: 2}, {Beds: 1, Escalation: &Escalation{Trigger: 240, Length: 720}}}
		_, err := Simulate(oneDay(rooms, inBed(0, 0, 0), arrival))
		var refusal *StartError
		if !errors.As(err, &refusal) {
			t.Fatalf("got %v", err)
		}
		expect(t, refusal.Arrival, 1)
		expect(t, err.Error(), "beds: arrivals[1] can't start in "+want)
	}
}

func TestABadPlanNamesItsField(t *testing.T) {
	_, err := Simulate(oneDay(nil, patient(-3, women, 1)))
	var refusal *RangeError
	if !errors.As(err, &refusal) {
		t.Fatalf("got %v", err)
	}
	expect(t, err.Error(), "beds: arrivals[0].minute is -3, but must be from 0 to 2147483647")
}

func TestAnArrivalIsRefusedIfThereAreNoWards(t *testing.T) {
	plan := oneDay(nil, patient(0, women, 1))
	plan.Wards = nil
	for _, listed := range [][]int{{0}, {-1}, nil} {
		plan.Arrivals[0].Wards = listed
		_, err := Simulate(plan)
		var refusal *RangeError
		if !errors.As(err, &refusal) {
			t.Fatalf("got %v", err)
		}
		text := err.Error()
		if !strings.Contains(text, "arrivals[0]") || !strings.Contains(text, "no wards") || strings.Contains(text, "-1") {
			t.Errorf("with the wards %v, got %q", listed, text)
		}
	}

	plan.Arrivals = nil
	expect(t, len(run(t, plan).Hours), 24)
}

func TestTheMemoryLimitStopsOnlyThatRun(t *testing.T) {
	plan := oneDay([]Room{{Beds: 1_000_000}})
	plan.MemoryLimit = 1 << 20
	if _, err := Simulate(plan); !errors.Is(err, ErrOutOfMemory) {
		t.Fatalf("got %v", err)
	}
	plan.Wards[0].Rooms[0].Beds = 1
	run(t, plan)
}

func TestGoroutinesShareAPlan(t *testing.T) {
	plan := oneDay([]Room{{Beds: 4}, {Beds: 2}, {Beds: 1}})
	plan.Wards[0].Habit.Delays = []int{0, 20, 50}
	for i := range 200 {
		plan.Arrivals = append(plan.Arrivals, patient(7*i, i%3, 40))
	}
	want := run(t, plan)

	var callers sync.WaitGroup
	for range 16 {
		callers.Add(1)
		go func() {
			defer callers.Done()
			for range 20 {
				report, err := Simulate(plan)
				if err != nil || !reflect.DeepEqual(report, want) {
					t.Errorf("a run differed, with the error %v", err)
				}
			}
		}()
	}
	callers.Wait()

	plan.Seed++
	if reflect.DeepEqual(run(t, plan), want) {
		t.Error("another seed gave the same report")
	}
}
