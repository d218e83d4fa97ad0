package beds

// Report is what happened in a run.
type Report struct {
	Journeys  []Journey  // One for each of the plan's arrivals, in the same order.
	Beds      []Bed      // One for each bed, in the plan's order.
	Transfers []Transfer // In the order that they began.
	Openings  []Opening  // In order.
	MovesOut  []MoveOut  // In the order that they began. These aren't among the Transfers.
	Staffing  []Staffing // One for each escalation room, in the plan's order.
	Hours     []Hour     // One for each hour of the run.
}

// Journey is what happened to one patient. A time is nil if the run ended first.
type Journey struct {
	Wait     Wait // Every minute from their arrival to their first bed, or to the end of the run.
	Admitted *int // When they reached their first bed.
	Left     *int // When they went home.
	Moves    int  // How often they were moved from one bed to another, by a transfer or a move out.
}

// Transfer is a move of Patient that freed a place for ForPatient.
type Transfer struct {
	Minute              int
	Patient, ForPatient int // Indexes in the plan's Arrivals.
	FromBed, ToBed      int // Indexes in the report's Beds.
}

// Opening is an escalation room that was opened for Patient.
type Opening struct {
	Minute     int
	Ward, Room int // Indexes in the plan's Wards, and in that ward's Rooms.
	Patient    int // An index in the plan's Arrivals.
}

// MoveOut is a move of Patient from a stood-down room to an ordinary one.
type MoveOut struct {
	Minute         int
	Patient        int // An index in the plan's Arrivals.
	FromBed, ToBed int // Indexes in the report's Beds.
}

// Staffing is when an escalation room hadn't stood down, or had anyone in it or on their way to it.
type Staffing struct {
	Ward, Room int      // Indexes in the plan's Wards, and in that ward's Rooms.
	Minutes    int      // How long it was staffed, in all.
	Periods    []Period // When that was, in order. No two of these touch.
}

// Wait is the minutes that a patient waited for each Cause.
type Wait [CauseCount]int

// Total is the whole wait, in minutes.
func (w Wait) Total() (total int) {
	for _, minutes := range w {
		total += minutes
	}
	return total
}

// Cause is why a patient was waiting.
type Cause int

// A vacancy is a bed in an open room that's nobody's, whether it's clean or dirty. WaitRoomClosed
// is only for someone who had been promised no bed, and comes ahead of the first three.
const (
	WaitNoBed           Cause = iota // There was no vacancy in the whole hospital.
	WaitWrongWard                    // There were vacancies, but only on wards that couldn't care for them.
	WaitRoomRestriction              // One of their wards had a vacancy, but in a room that they couldn't use.
	WaitCleaning                     // They had been promised a bed, which wasn't yet clean.
	WaitPorter                       // Their bed was ready, and no porter was spare.
	WaitTrip                         // They were on their way.
	WaitRoomClosed                   // A closed room had a bed that was nobody's, and would have suited them.
	CauseCount          = iota
)

func (c Cause) String() string {
	return [CauseCount]string{
		"no bed", "wrong ward", "room restriction", "cleaning", "porter", "trip", "room closed",
	}[c]
}

// Bed is one bed, by its indexes in the plan, and what it did in every minute of the run.
type Bed struct {
	Ward, Room, Bed int
	Spells          []Spell // In order, with no gaps or overlaps.
}

// Spell is the minutes from From up to, but not including, Until.
type Spell struct {
	From, Until int
	Use         Use
	Patient     *int // Who was in the bed, or had been promised it.
}

// Use says that a bed was occupied, or else why it wasn't.
type Use int

// A free bed gets the first that applies of those from NoDemand to OtherGroup.
const (
	Occupied           Use = iota
	AwaitingCleaner        // It was dirty, and no cleaner was spare.
	BeingCleaned           // A cleaner was at work on it.
	AwaitingPorter         // It was clean and promised, and no porter was spare.
	PatientOnTheWay        // A porter was bringing its patient.
	Closed                 // Its room was closed.
	NoDemand               // Nobody needed a clean bed.
	WrongWard              // Nobody who needed one could be cared for on this ward.
	BlockedByIsolation     // An isolated patient had the room.
	NotPrivate             // Only isolated patients needed this ward, and the room wasn't empty.
	OtherGroup             // The room was kept for another group.
	StoodDown              // Its escalation room was stood down, and not in a closure. The census counts it as closed.
	UseCount           = iota
)

func (u Use) String() string {
	return [UseCount]string{
		"occupied", "awaiting cleaner", "being cleaned", "awaiting porter", "patient on the way", "closed",
		"no demand", "wrong ward", "blocked by isolation", "not private", "other group", "stood down",
	}[u]
}

// Hour is the whole hospital in one hour.
type Hour struct {
	Census     Census        // The beds in the hour's first minute.
	Waiting    int           // How many patients had arrived by then, and not yet reached a bed.
	BedMinutes [UseCount]int // The minutes that all the beds spent on each Use in the hour.
}

// Census is how many beds are in each state. They add up to the hospital's beds.
type Census struct{ Occupied, Reserved, Dirty, Closed, Free int }
