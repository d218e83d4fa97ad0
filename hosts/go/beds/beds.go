// Package beds simulates anonymous demand for hospital beds, to show why people wait while beds
// look free. Times are minutes from the start of the run, which is 00:00 on a Monday.
package beds

// All the cgo stays in this file, because cgo finds the header's list types inconsistent if two
// files use them.

// #cgo LDFLAGS: ${SRCDIR}/lib/libbeds.a
// #include <stdlib.h>
// #include "lib/beds.h"
import "C"

import (
	"embed"
	"errors"
	"fmt"
	"runtime"
	"unsafe"
)

// Go sees the files in lib only if they're embedded. Otherwise its build cache would miss a new build
// of the library, and go mod vendor would leave them behind.
//
//go:embed lib
var _ embed.FS

// ErrOutOfMemory means that a run needed more than the plan's MemoryLimit, or than the system gave.
var ErrOutOfMemory = errors.New("beds: the run ran out of memory")

// RangeError is a number in the plan that isn't from Low to High.
type RangeError struct {
	Field            string // Such as "arrivals[3].care_minutes".
	Value, Low, High int
	Reason           string // What's wrong, in words, if the range alone wouldn't explain it.
}

func (e *RangeError) Error() string {
	if e.Reason != "" {
		return "beds: " + e.Reason
	}
	return fmt.Sprintf("beds: %s is %d, but must be from %d to %d", e.Field, e.Value, e.Low, e.High)
}

// StartError is an arrival who can't start in their StartingBed.
type StartError struct {
	Arrival int    // An index in the plan's Arrivals.
	Reason  string // It names the arrival and the bed, and says what's wrong.
}

func (e *StartError) Error() string { return "beds: " + e.Reason }

// Simulate runs the plan, from a hospital whose beds are clean and empty, apart from those that
// patients start in. The same plan always gives the same report. A bad plan gives a *RangeError,
// or a *StartError if the fault is in a start. Any number of goroutines may call at once.
func Simulate(plan Plan) (*Report, error) {
	// The reason that a call stopped is kept by its thread.
	runtime.LockOSThread()
	defer runtime.UnlockOSThread()

	// Freeing the heap frees the result too. The library points to it, so it can't be Go's memory.
	heap := (*C.beds_Heap)(C.calloc(1, C.sizeof_beds_Heap))
	defer C.free(unsafe.Pointer(heap))
	defer C.beds_free_heap(heap)
	heap.limit = C.size_t(plan.MemoryLimit)

	var pins runtime.Pinner
	defer pins.Unpin()
	input := plan.toC(&pins)

	var result C.beds_ReportOrBadStartOrOutOfRange
	switch C.beds_try_simulate(heap, &input, &result) {
	case C.beds_RETURNED:
	case C.beds_OUT_OF_MEMORY:
		return nil, ErrOutOfMemory
	default:
		return nil, fmt.Errorf("beds: the run stopped: %s", C.GoString(C.beds_stopped()))
	}
	payload := unsafe.Pointer(&result.anon0)
	if result.kind == C.beds_ReportOrBadStartOrOutOfRange_failed {
		return nil, refusalFromC((*C.beds_BadStartOrOutOfRange)(payload))
	}
	return reportFromC((*C.beds_Report)(payload)), nil
}

func refusalFromC(refusal *C.beds_BadStartOrOutOfRange) error {
	payload := unsafe.Pointer(&refusal.anon0)
	if refusal.kind == C.beds_BadStartOrOutOfRange_BadStart {
		start := (*C.beds_BadStart)(payload)
		return &StartError{Arrival: int(start.arrival), Reason: textFromC(start.reason)}
	}
	number := (*C.beds_OutOfRange)(payload)
	return &RangeError{
		Field:  textFromC(number.field),
		Value:  int(number.value),
		Low:    int(number.low),
		High:   int(number.high),
		Reason: textFromC(number.reason),
	}
}

func textFromC(text C.beds_Text) string { return C.GoStringN(text.data, C.int(text.size)) }

func (p Plan) toC(pins *runtime.Pinner) C.beds_Plan {
	plan := C.beds_Plan{
		hours:              C.int64_t(p.Hours),
		clean_minutes:      C.int64_t(p.CleanMinutes),
		deep_clean_minutes: C.int64_t(p.DeepCleanMinutes),
		trip_minutes:       C.int64_t(p.TripMinutes),
		move_limit:         C.int64_t(p.MoveLimit),
		seed:               C.int64_t(p.Seed),
	}
	plan.wards.data, plan.wards.size = lend(pins, p.Wards, Ward.toC)
	plan.arrivals.data, plan.arrivals.size = lend(pins, p.Arrivals, Arrival.toC)
	plan.cleaners.data, plan.cleaners.size = lend(pins, p.Cleaners, Shift.toC)
	plan.porters.data, plan.porters.size = lend(pins, p.Porters, Shift.toC)
	return plan
}

func (w Ward) toC(pins *runtime.Pinner) (ward C.beds_Ward) {
	ward.rooms.data, ward.rooms.size = lend(pins, w.Rooms, Room.toC)
	ward.habit.rounds = lendInts(pins, w.Habit.Rounds)
	ward.habit.delays = lendInts(pins, w.Habit.Delays)
	return ward
}

func (r Room) toC(pins *runtime.Pinner) C.beds_RoomPlan {
	room := C.beds_RoomPlan{beds: C.int64_t(r.Beds), restriction: r.Restriction.toC()}
	room.closures.data, room.closures.size = lend(pins, r.Closures, Period.toC)
	if e := r.Escalation; e != nil {
		room.escalation.is_some = true
		room.escalation.value = C.beds_Escalation{trigger: C.int64_t(e.Trigger), length: C.int64_t(e.Length)}
	}
	return room
}

func (r Restriction) toC() (restriction C.beds_Restriction) {
	switch {
	case r.isMixed:
		restriction.kind = C.beds_Restriction_mixed
	case r.isKept:
		restriction.kind = C.beds_Restriction_only
		*(*C.int64_t)(unsafe.Pointer(&restriction.anon0)) = C.int64_t(r.group)
	default:
		restriction.kind = C.beds_Restriction_one_group
	}
	return restriction
}

func (p Period) toC(*runtime.Pinner) C.beds_Period {
	return C.beds_Period{from: C.int64_t(p.From), until: C.int64_t(p.Until)}
}

func (a Arrival) toC(pins *runtime.Pinner) C.beds_Arrival {
	arrival := C.beds_Arrival{
		minute: C.int64_t(a.Minute),
		need: C.beds_Need{
			wards:       lendInts(pins, a.Wards),
			group:       C.int64_t(a.Group),
			is_isolated: C.bool(a.Isolated),
		},
		care_minutes: C.int64_t(a.CareMinutes),
	}
	if b := a.StartingBed; b != nil {
		arrival.starting_bed.is_some = true
		arrival.starting_bed.value = C.beds_StartingBed{ward: C.int64_t(b.Ward), room: C.int64_t(b.Room), bed: C.int64_t(b.Bed)}
	}
	return arrival
}

func (s Shift) toC(*runtime.Pinner) C.beds_Shift {
	return C.beds_Shift{start: C.int64_t(s.Start), minutes: C.int64_t(s.Minutes), people: C.int64_t(s.People)}
}

// lend converts each item, and pins the copies so that the library may read them. Callers leave
// the list's capacity at 0, which tells the library that the memory isn't its own.
func lend[T, U any](pins *runtime.Pinner, items []T, toC func(T, *runtime.Pinner) U) (*U, C.size_t) {
	if len(items) == 0 {
		return nil, 0
	}
	copies := make([]U, len(items))
	for i, item := range items {
		copies[i] = toC(item, pins)
	}
	pins.Pin(&copies[0])
	return &copies[0], C.size_t(len(copies))
}

func lendInts(pins *runtime.Pinner, numbers []int) (list C.beds_IntList) {
	list.data, list.size = lend(pins, numbers, func(n int, _ *runtime.Pinner) C.int64_t { return C.int64_t(n) })
	return list
}

func reportFromC(report *C.beds_Report) *Report {
	return &Report{
		Journeys:  copyOut(report.journeys.data, report.journeys.size, journeyFromC),
		Beds:      copyOut(report.beds.data, report.beds.size, bedFromC),
		Transfers: copyOut(report.transfers.data, report.transfers.size, transferFromC),
		Openings:  copyOut(report.openings.data, report.openings.size, openingFromC),
		MovesOut:  copyOut(report.moves_out.data, report.moves_out.size, moveOutFromC),
		Staffing:  copyOut(report.staffing.data, report.staffing.size, staffingFromC),
		Hours:     copyOut(report.hours.data, report.hours.size, hourFromC),
	}
}

func journeyFromC(journey C.beds_Journey) Journey {
	return Journey{
		Wait:     waitFromC(journey.wait),
		Admitted: optionalFromC(journey.admitted),
		Left:     optionalFromC(journey.left),
		Moves:    int(journey.moves),
	}
}

func transferFromC(transfer C.beds_Transfer) Transfer {
	return Transfer{
		Minute:     int(transfer.minute),
		Patient:    int(transfer.patient),
		ForPatient: int(transfer.for_patient),
		FromBed:    int(transfer.from_bed),
		ToBed:      int(transfer.to_bed),
	}
}

func openingFromC(opening C.beds_Opening) Opening {
	return Opening{
		Minute:  int(opening.minute),
		Ward:    int(opening.ward),
		Room:    int(opening.room),
		Patient: int(opening.patient),
	}
}

func moveOutFromC(move C.beds_MoveOut) MoveOut {
	return MoveOut{
		Minute:  int(move.minute),
		Patient: int(move.patient),
		FromBed: int(move.from_bed),
		ToBed:   int(move.to_bed),
	}
}

func staffingFromC(staffing C.beds_Staffing) Staffing {
	return Staffing{
		Ward:    int(staffing.ward),
		Room:    int(staffing.room),
		Minutes: int(staffing.minutes),
		Periods: copyOut(staffing.periods.data, staffing.periods.size, periodFromC),
	}
}

func periodFromC(period C.beds_Period) Period {
	return Period{From: int(period.from), Until: int(period.until)}
}

// The library and this package list their causes in the same order.
func waitFromC(from C.beds_Wait) (wait Wait) {
	for cause, minutes := range from.minutes.data {
		wait[cause] = int(minutes)
	}
	return wait
}

func bedFromC(bed C.beds_BedHistory) Bed {
	return Bed{
		Ward:   int(bed.ward),
		Room:   int(bed.room),
		Bed:    int(bed.bed),
		Spells: copyOut(bed.spells.data, bed.spells.size, spellFromC),
	}
}

var usesFromC = [UseCount]Use{
	C.beds_Use_occupied:             Occupied,
	C.beds_Use_awaiting_cleaner:     AwaitingCleaner,
	C.beds_Use_being_cleaned:        BeingCleaned,
	C.beds_Use_awaiting_porter:      AwaitingPorter,
	C.beds_Use_patient_on_the_way:   PatientOnTheWay,
	C.beds_Use_closed:               Closed,
	C.beds_Use_no_demand:            NoDemand,
	C.beds_Use_wrong_ward:           WrongWard,
	C.beds_Use_blocked_by_isolation: BlockedByIsolation,
	C.beds_Use_not_private:          NotPrivate,
	C.beds_Use_other_group:          OtherGroup,
	C.beds_Use_stood_down:           StoodDown,
}

func spellFromC(spell C.beds_Spell) Spell {
	return Spell{
		From:    int(spell.from),
		Until:   int(spell.until),
		Use:     usesFromC[spell.use],
		Patient: optionalFromC(spell.patient),
	}
}

func hourFromC(hour C.beds_Hour) Hour {
	var bedMinutes [UseCount]int
	for use, minutes := range hour.bed_minutes.data {
		bedMinutes[usesFromC[use]] = int(minutes)
	}
	return Hour{
		Census: Census{
			Occupied: int(hour.census.occupied),
			Reserved: int(hour.census.reserved),
			Dirty:    int(hour.census.dirty),
			Closed:   int(hour.census.closed),
			Free:     int(hour.census.free),
		},
		Waiting:    int(hour.waiting),
		BedMinutes: bedMinutes,
	}
}

func optionalFromC(number C.beds_IntOrNone) *int {
	if !number.is_some {
		return nil
	}
	value := int(number.value)
	return &value
}

// copyOut converts one of the library's lists, which is freed when Simulate returns.
func copyOut[T, U any](data *T, size C.size_t, fromC func(T) U) []U {
	items := make([]U, size)
	for i, item := range unsafe.Slice(data, size) {
		items[i] = fromC(item)
	}
	return items
}
