// Planner compares ways to run an invented hospital, all with the same patients.
package main

import (
	"flag"
	"fmt"
	"io"
	"os"
	"slices"

	"bedplanning/beds"
)

// A scenario changes one thing in the plan. Plans share their slices, so it copies any that it edits.
type scenario struct {
	name   string
	change func(*beds.Plan)
}

var scenarios = []scenario{
	{"as it is", func(*beds.Plan) {}},
	{"morning discharges", func(plan *beds.Plan) {
		plan.Wards = slices.Clone(plan.Wards)
		for i := range plan.Wards {
			plan.Wards[i].Habit = beds.Habit{Rounds: daily(8 * hour), Delays: []int{hour, 2 * hour, 3 * hour, 4 * hour}}
		}
	}},
	{"evening cleaners", func(plan *beds.Plan) {
		evening := beds.Shift{Start: 18 * hour, Minutes: 6 * hour, People: plan.Cleaners[0].People}
		plan.Cleaners = append(slices.Clone(plan.Cleaners), evening)
	}},
	{"no transfers", func(plan *beds.Plan) { plan.MoveLimit = 0 }},
	{"escalation bays", addEscalationBays},
}

// addEscalationBays gives each ward one more bay of four, which opens after a wait of four hours.
func addEscalationBays(plan *beds.Plan) {
	bay := beds.Room{Beds: 4, Escalation: &beds.Escalation{Trigger: 4 * hour, Length: 12 * hour}}
	plan.Wards = slices.Clone(plan.Wards)
	for i, ward := range plan.Wards {
		plan.Wards[i].Rooms = append(slices.Clone(ward.Rooms), bay)
	}
}

func main() {
	if err := run(os.Args[1:], os.Stdout); err != nil {
		fmt.Fprintln(os.Stderr, "planner:", err)
		os.Exit(1)
	}
}

func run(args []string, out io.Writer) error {
	flags := flag.NewFlagSet("planner", flag.ExitOnError)
	wards := flags.Int("wards", 4, "how many wards of 28 beds there are")
	days := flags.Int("days", 182, "how many days to report on")
	arrivals := flags.Float64("arrivals", 6, "how many patients come to each ward in a day")
	seed := flags.Int64("seed", 1, "decides which patients are invented")
	chartFile := flags.String("chart", "", "an SVG file to draw the average day in")
	flags.Parse(args)
	if flags.NArg() > 0 {
		return fmt.Errorf("%q isn't an option: -help lists them", flags.Arg(0))
	}
	if err := checkSize(*wards, *days, *arrivals); err != nil {
		return err
	}

	usual := invent(*wards, *days, *arrivals, *seed)
	var summaries []summary
	for _, scenario := range scenarios {
		plan := usual
		scenario.change(&plan)
		report, err := beds.Simulate(plan)
		if err != nil {
			return err
		}
		summaries = append(summaries, summarize(scenario.name, plan, report))
	}
	if *chartFile != "" {
		if err := os.WriteFile(*chartFile, []byte(chart(summaries)), 0o666); err != nil {
			return err
		}
	}
	return printTable(out, summaries)
}

// checkSize refuses sizes that are far too large, but one that it accepts may still not fit in memory.
// Runs of 50 to 400 wards took 1.4 to 6 KB a patient, the most when many wards were partly empty.
// At those rates, the limit on patients comes to 14 to 60 GB.
func checkSize(wards, days int, arrivalsPerWardDay float64) error {
	const maxWards, maxDays, maxPatients = 1000, 36_500, 10_000_000
	switch {
	case wards < 1 || wards > maxWards:
		return fmt.Errorf("-wards must be from 1 to %d", maxWards)
	case days < 1 || days > maxDays:
		return fmt.Errorf("-days must be from 1 to %d", maxDays)
	case !(arrivalsPerWardDay >= 0) || arrivalsPerWardDay*float64(wards*(warmUpDays+days)) > maxPatients:
		return fmt.Errorf("-arrivals must be at least 0, and come to at most %d patients in all", maxPatients)
	}
	return nil
}
