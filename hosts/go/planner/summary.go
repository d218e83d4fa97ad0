package main

import (
	"fmt"
	"io"
	"text/tabwriter"

	"bedplanning/beds"
)

// A summary is one run's totals after the warm-up.
type summary struct {
	name                                  string
	days, patients, unadmitted, transfers int
	overFourHours, overTwelveHours        int // How many patients waited that long.
	staffedMinutes                        int // Of all the escalation rooms.
	wait                                  beds.Wait
	bedMinutes                            [24][beds.UseCount]int // By the hour of the day.
	waiting                               [24]int                // By the hour of the day.
}

func summarize(name string, plan beds.Plan, report *beds.Report) summary {
	s := summary{name: name, days: plan.Hours/24 - warmUpDays}
	for patient, journey := range report.Journeys {
		if plan.Arrivals[patient].Minute < warmUpDays*day {
			continue
		}
		s.patients++
		if journey.Admitted == nil {
			s.unadmitted++
		}
		for cause, minutes := range journey.Wait {
			s.wait[cause] += minutes
		}
		if journey.Wait.Total() > 4*hour {
			s.overFourHours++
		}
		if journey.Wait.Total() > 12*hour {
			s.overTwelveHours++
		}
	}
	for _, transfer := range report.Transfers {
		if plan.Arrivals[transfer.Patient].Minute >= warmUpDays*day {
			s.transfers++
		}
	}
	for _, room := range report.Staffing {
		for _, period := range room.Periods {
			if period.Until > warmUpDays*day {
				s.staffedMinutes += period.Until - max(period.From, warmUpDays*day)
			}
		}
	}
	for i, h := range report.Hours[warmUpDays*24:] {
		s.waiting[i%24] += h.Waiting
		for use, minutes := range h.BedMinutes {
			s.bedMinutes[i%24][use] += minutes
		}
	}
	return s
}

func (s summary) perPatient(minutes int) float64 {
	if s.patients == 0 {
		return 0
	}
	return float64(minutes) / float64(s.patients)
}

// meanBeds is how many beds were put to a use at an hour of the day, on average.
func (s summary) meanBeds(hourOfDay int, use beds.Use) float64 {
	return float64(s.bedMinutes[hourOfDay][use]) / float64(hour*s.days)
}

func (s summary) meanWaiting(hourOfDay int) float64 {
	return float64(s.waiting[hourOfDay]) / float64(s.days)
}

func (s summary) bedHoursPerDay(use beds.Use) (total float64) {
	for hourOfDay := range 24 {
		total += s.meanBeds(hourOfDay, use)
	}
	return total
}

func (s summary) staffedHoursPerDay() float64 {
	return float64(s.staffedMinutes) / float64(hour*s.days)
}

func printTable(out io.Writer, summaries []summary) error {
	table := tabwriter.NewWriter(out, 0, 0, 2, ' ', tabwriter.AlignRight)
	row := func(label, format string, cell func(summary) any) {
		fmt.Fprintf(table, "%-30s\t", label)
		for _, s := range summaries {
			fmt.Fprintf(table, format+"\t", cell(s))
		}
		fmt.Fprintln(table)
	}

	row("", "%s", func(s summary) any { return s.name })
	row("Patients", "%d", func(s summary) any { return s.patients })
	row("  still waiting", "%d", func(s summary) any { return s.unadmitted })
	row("  transfers", "%d", func(s summary) any { return s.transfers })
	row("  waited over 4 hours", "%d", func(s summary) any { return s.overFourHours })
	row("  waited over 12 hours", "%d", func(s summary) any { return s.overTwelveHours })
	row("Mean wait in minutes", "%.0f", func(s summary) any { return s.perPatient(s.wait.Total()) })
	for cause := range beds.Cause(beds.CauseCount) {
		row("  "+cause.String(), "%.0f", func(s summary) any { return s.perPatient(s.wait[cause]) })
	}
	row("Bed-hours a day", "%s", func(summary) any { return "" })
	for use := range beds.Use(beds.UseCount) {
		row("  "+use.String(), "%.1f", func(s summary) any { return s.bedHoursPerDay(use) })
	}
	row("Staffed escalation hours a day", "%.1f", func(s summary) any { return s.staffedHoursPerDay() })
	return table.Flush()
}
