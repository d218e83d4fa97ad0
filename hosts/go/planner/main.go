// Planner compares ways to run an invented hospital, all with the same patients.
package main

import (
	"errors"
	"flag"
	"fmt"
	"io"
	"os"
	"slices"

	"bedplanning/beds"
)

// A scenario changes one thing in the plan. Plans share their slices, so it copies any that it edits.
type scenario struct {
	name   string
	change func(*beds.Plan)
}

var scenarios = []scenario{
	{"as it is", func(*beds.Plan) {}},
	{"morning discharges", func(plan *beds.Plan) {
		plan.Wards = slices.Clone(plan.Wards)
		for i := range plan.Wards {
			plan.Wards[i].Habit = beds.Habit{Rounds: daily(8 * hour), Delays: []int{hour, 2 * hour, 3 * hour, 4 * hour}}
		}
	}},
	{"evening cleaners", func(plan *beds.Plan) {
		evening := beds.Shift{Start: 18 * hour, Minutes: 6 * hour, People: plan.Cleaners[0].People}
		plan.Cleaners = append(slices.Clone(plan.Cleaners), evening)
	}},
	{"no transfers", func(plan *beds.Plan) { plan.MoveLimit = 0 }},
}

func main() {
	if err := run(os.Args[1:], os.Stdout); err != nil {
		fmt.Fprintln(os.Stderr, "planner:", err)
		os.Exit(1)
	}
}

func run(args []string, out io.Writer) error {
	flags := flag.NewFlagSet("planner", flag.ExitOnError)
	wards := flags.Int("wards", 4, "how many wards of 28 beds there are")
	days := flags.Int("days", 182, "how many days to report on")
	arrivals := flags.Float64("arrivals", 6, "how many patients come to each ward in a day")
	seed := flags.Int64("seed", 1, "decides which patients are invented")
	chartFile := flags.String("chart", "", "an SVG file to draw the average day in")
	flags.Parse(args)
	if *wards < 1 || *days < 1 || !(*arrivals >= 0) {
		return errors.New("-wards and -days must be at least 1, and -arrivals at least 0")
	}

	usual := invent(*wards, *days, *arrivals, *seed)
	var summaries []summary
	for _, scenario := range scenarios {
		plan := usual
		scenario.change(&plan)
		report, err := beds.Simulate(plan)
		if err != nil {
			return err
		}
		summaries = append(summaries, summarize(scenario.name, plan, report))
	}
	if *chartFile != "" {
		if err := os.WriteFile(*chartFile, []byte(chart(summaries)), 0o666); err != nil {
			return err
		}
	}
	return printTable(out, summaries)
}
