package beds

// Report is what happened in a run.
type Report struct {
	Journeys []Journey // One for each of the plan's arrivals, in the same order.
	Hours    []Hour    // One for each hour of the run.
}

// Journey is what happened to one patient. A time is nil if the run ended first.
type Journey struct {
	Admitted *int // When they reached their first bed.
	Left     *int // When they went home.
}

// Hour is the whole hospital in one hour.
type Hour struct {
	Census  Census // The beds in the hour's first minute.
	Waiting int    // How many patients had arrived by then, and not yet reached a bed.
}

// Census is how many beds are in each state. They add up to the hospital's beds.
type Census struct{ Occupied, Reserved, Dirty, Closed, Free int }
