package main

import (
	"encoding/xml"
	"io"
	"math"
	"os"
	"path/filepath"
	"reflect"
	"strings"
	"testing"

	"bedplanning/beds"
)

func TestMorningDischargesShortenWaits(t *testing.T) {
	usual := invent(4, 91, 6, 1)
	var waits []int
	for _, scenario := range scenarios[:2] {
		plan := usual
		scenario.change(&plan)
		report, err := beds.Simulate(plan)
		if err != nil {
			t.Fatal(err)
		}
		s := summarize(scenario.name, plan, report)
		waits = append(waits, s.wait.Total())

		bedHours := 0.0
		for use := range beds.Use(beds.UseCount) {
			bedHours += s.bedHoursPerDay(use)
		}
		if math.Abs(bedHours-4*28*24) > 1e-6 {
			t.Errorf("%s accounts for %f bed-hours a day", s.name, bedHours)
		}
	}
	if waits[1] >= waits[0] {
		t.Errorf("the waits went from %d to %d minutes", waits[0], waits[1])
	}
}

func TestASummaryLeavesOutTheWarmUp(t *testing.T) {
	const start = warmUpDays * day
	plan := beds.Plan{
		Hours:    (warmUpDays + 2) * 24,
		Arrivals: []beds.Arrival{{Minute: start - 1}, {Minute: start}, {Minute: start + day}},
	}
	admitted := start + 30
	report := &beds.Report{
		Journeys: []beds.Journey{
			{Wait: beds.Wait{beds.WaitCleaning: 1000}, Moves: 1},
			{Wait: beds.Wait{beds.WaitCleaning: 30}, Admitted: &admitted, Moves: 2},
			{Wait: beds.Wait{beds.WaitNoBed: day}},
		},

		// A transfer counts by when the moved patient arrived, whoever it was for.
		Transfers: []beds.Transfer{{Patient: 0, ForPatient: 2}, {Patient: 1}, {Patient: 1}},
		Hours:     make([]beds.Hour, plan.Hours),
	}

	// These are at 09:00 on the last day of the warm-up, and on each day after it.
	for i, count := range []int{100, 1, 2} {
		report.Hours[(warmUpDays-1+i)*24+9] = beds.Hour{
			Waiting: 2 * count, BedMinutes: [beds.UseCount]int{beds.Closed: count * hour},
		}
	}

	s := summarize("", plan, report)
	if s.patients != 2 || s.unadmitted != 1 || s.transfers != 2 || s.perPatient(s.wait[beds.WaitCleaning]) != 15 {
		t.Errorf("the patients add up to %+v", s)
	}
	if s.meanWaiting(9) != 3 || s.meanBeds(9, beds.Closed) != 1.5 || s.bedHoursPerDay(beds.Closed) != 1.5 {
		t.Errorf("the hours add up to %+v", s)
	}
}

func TestASummaryCountsLongWaitsAndStaffingAfterTheWarmUp(t *testing.T) {
	const start = warmUpDays * day
	plan := beds.Plan{Hours: (warmUpDays + 2) * 24, Arrivals: []beds.Arrival{{Minute: start - 1}}}
	report := &beds.Report{
		Journeys:  []beds.Journey{{Wait: beds.Wait{beds.WaitNoBed: day}, Moves: 1}},
		MovesOut:  []beds.MoveOut{{Patient: 0}, {Patient: 1}},
		Transfers: []beds.Transfer{{Patient: 2}, {Patient: 3}, {Patient: 4}},
		Staffing: []beds.Staffing{
			{Periods: []beds.Period{{From: 0, Until: day}, {From: start - day, Until: start + hour}}},
			{Periods: []beds.Period{{From: start + day, Until: start + day + 2*hour}}},
		},
		Hours: make([]beds.Hour, plan.Hours),
	}
	for _, minutes := range []int{240, 241, 720, 721} {
		plan.Arrivals = append(plan.Arrivals, beds.Arrival{Minute: start})
		wait := beds.Wait{beds.WaitNoBed: minutes - 10, beds.WaitTrip: 10}
		report.Journeys = append(report.Journeys, beds.Journey{Wait: wait, Moves: 1})
	}

	s := summarize("", plan, report)
	if s.overFourHours != 3 || s.overTwelveHours != 1 || s.transfers != 3 || s.staffedHoursPerDay() != 1.5 {
		t.Errorf("it adds up to %+v", s)
	}
}

func TestEscalationBaysCutLongWaits(t *testing.T) {
	usual := invent(4, 91, 6, 1)
	var summaries []summary
	for _, scenario := range []scenario{scenarios[0], scenarios[4]} {
		plan := usual
		scenario.change(&plan)
		report, err := beds.Simulate(plan)
		if err != nil {
			t.Fatal(err)
		}
		summaries = append(summaries, summarize(scenario.name, plan, report))
	}
	before, after := summaries[0], summaries[1]
	if after.overTwelveHours >= before.overTwelveHours || before.staffedMinutes != 0 || after.staffedMinutes == 0 {
		t.Errorf("it went from %+v to %+v", before, after)
	}
	if !reflect.DeepEqual(usual, invent(4, 91, 6, 1)) {
		t.Error("the bays were added to the plan that the other scenarios share")
	}
}

// expectTable runs the planner, and looks for these rows in its table, whatever their spacing.
func expectTable(t *testing.T, args []string, rows ...string) {
	t.Helper()
	var out strings.Builder
	if err := run(args, &out); err != nil {
		t.Fatal(err)
	}
	words := strings.Join(strings.Fields(out.String()), " ")
	for _, want := range rows {
		if !strings.Contains(words, want) {
			t.Errorf("%q isn't in\n%s", want, out.String())
		}
	}
}

func TestTheTableWithNoOptions(t *testing.T) {
	expectTable(t, nil,
		"Patients 4380 4380 4380 4380 4380 still waiting",
		"transfers 567 567 687 0 559 waited over 4 hours 1547 683 671 1826 668 waited",
		"Mean wait in minutes 405 165 145 581 118 no bed",
	)
}

func TestTheTableHasTheRowsThatTheReadmeShows(t *testing.T) {
	readme, err := os.ReadFile("../../../README.md")
	if err != nil {
		t.Fatal(err)
	}
	_, rest, _ := strings.Cut(string(readme), "```text\n")
	shown, _, isFound := strings.Cut(rest, "\n```")
	if !isFound {
		t.Fatal("README.md shows no table")
	}
	var rows []string
	for _, line := range strings.Split(shown, "\n") {
		rows = append(rows, strings.Join(strings.Fields(line), " "))
	}
	expectTable(t, nil, rows...)
}

func TestTheTableOfAnEmptyHospital(t *testing.T) {
	expectTable(t, []string{"-wards", "1", "-days", "1", "-arrivals", "0"},
		"Mean wait in minutes 0 0 0 0 0", "closed 96.0 96.0", "no demand 576.0 576.0",
		"waited over 4 hours 0 0 0 0 0", "waited over 12 hours 0 0 0 0 0",
		"stood down 0.0 0.0 0.0 0.0 96.0", "Staffed escalation hours a day 0.0 0.0 0.0 0.0 0.0",
	)
}

func TestTheChartHasAPanelForEachScenario(t *testing.T) {
	file := filepath.Join(t.TempDir(), "day.svg")
	if err := run([]string{"-days", "7", "-chart", file}, io.Discard); err != nil {
		t.Fatal(err)
	}
	contents, err := os.ReadFile(file)
	if err != nil {
		t.Fatal(err)
	}
	var svg struct {
		Lines []struct{} `xml:"g>polyline"`
	}
	if err := xml.Unmarshal(contents, &svg); err != nil || len(svg.Lines) != len(scenarios) {
		t.Errorf("found %d panels, with the error %v", len(svg.Lines), err)
	}
	for use := range beds.Use(beds.UseCount) {
		if use != beds.Occupied && !strings.Contains(string(contents), ">"+use.String()+"<") {
			t.Errorf("the legend lacks %q", use)
		}
	}
}

func TestBadFlagsAreRefused(t *testing.T) {
	for _, flag := range []string{
		"-wards=0", "-days=0", "-arrivals=-1", "-arrivals=NaN", "-arrivals=Inf", "-days=9223372036854775807",
	} {
		if run([]string{flag}, io.Discard) == nil {
			t.Errorf("%s was accepted", flag)
		}
	}
}

func TestOnlySizesThatCanBeRunAreAccepted(t *testing.T) {
	// In a count of hours, the last two wrap round to about a fortnight.
	sizes := []string{"1", "2", "2147483648", "768614336404564651", "9223372036854775807"}
	for _, wards := range sizes {
		for _, days := range sizes {
			for _, arrivals := range append([]string{"0"}, sizes...) {
				args := []string{"-wards", wards, "-days", days, "-arrivals", arrivals}
				isSmall := len(wards) == 1 && len(days) == 1 && len(arrivals) == 1
				if err := run(args, io.Discard); (err == nil) != isSmall {
					t.Errorf("%v gave the error %v", args, err)
				}
			}
		}
	}
}

func TestAStrayArgumentIsRefused(t *testing.T) {
	if run([]string{"day.svg", "-days", "1"}, io.Discard) == nil {
		t.Error("it was ignored, and so was the flag after it")
	}
}
