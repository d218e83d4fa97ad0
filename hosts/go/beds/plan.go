package beds

// Plan is a hospital, its staff and the patients who will arrive. encoding/json can save and load it.
type Plan struct {
	Hours            int // How long the run lasts.
	Wards            []Ward
	Arrivals         []Arrival // In any order. A patient is known only by their index here.
	Cleaners         []Shift
	Porters          []Shift
	CleanMinutes     int
	DeepCleanMinutes int    // For a bed that an isolated patient has left.
	TripMinutes      int    // How long a porter takes to bring a patient to a bed.
	MoveLimit        int    // How often one patient may be moved from one bed to another.
	Seed             int64  // Decides which discharge delay each patient draws.
	MemoryLimit      uint64 // A run that needs more bytes gives an error. Zero means no limit.
}

// Ward is some rooms, and how their patients are sent home.
type Ward struct {
	Rooms []Room
	Habit Habit
}

// Habit is how a ward sends its patients home.
type Habit struct {
	Rounds []int // The minutes of the week at which discharges are decided. With none, it's at once.
	Delays []int // The minutes from that decision to leaving. Each patient draws one, if there are any.
}

// Room is a bay, or a side room if it has one bed.
type Room struct {
	Beds        int
	Restriction Restriction
	Closures    []Period    // When it takes nobody new.
	Escalation  *Escalation // Nil for an ordinary room.
}

// Escalation makes a room a spare one, which is stood down until someone has waited too long.
type Escalation struct {
	Trigger int // How long someone has to have waited for it to be opened.
	Length  int // How long it then stays open.
}

// Period is the minutes from From up to, but not including, Until.
type Period struct{ From, Until int }

// Restriction says who may use a room. Its zero value is OneGroup().
type Restriction struct {
	isMixed, isKept bool
	group           int
}

// OneGroup takes anyone while the room is empty, and then only that patient's group.
func OneGroup() Restriction { return Restriction{} }

// Mixed lets groups share the room.
func Mixed() Restriction { return Restriction{isMixed: true} }

// Only keeps the room for one group, even while it's empty.
func Only(group int) Restriction { return Restriction{isKept: true, group: group} }

// Arrival is one invented patient.
type Arrival struct {
	Minute      int
	Wards       []int // The indexes of the wards that can care for them, best first.
	Group       int   // Any number, such as one for women and one for men.
	Isolated    bool  // They share a room with nobody.
	CareMinutes int   // From reaching a bed to being fit to leave.

	StartingBed *StartingBed // Nil for someone who has to wait for a bed.
}

// StartingBed is the bed that a patient is already in at minute 0, numbered as a report's Bed is.
// Their Minute has to be 0. The bed has to be in an ordinary room, on one of their Wards, and suit
// them and their roommates. The room may be in a closure.
type StartingBed struct{ Ward, Room, Bed int }

// Shift is worked every day, from the minute of the day Start. It may run past midnight.
type Shift struct{ Start, Minutes, People int }
