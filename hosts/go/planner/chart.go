package main

import (
	"fmt"
	"html"
	"math"
	"strings"

	"bedplanning/beds"
)

// The reasons that the chart stacks, from the bottom. Those that staff could mend come first.
var bands = []struct {
	use   beds.Use
	color string
}{
	{beds.AwaitingCleaner, "#b5651d"}, {beds.BeingCleaned, "#e3b27c"},
	{beds.AwaitingPorter, "#2f6db3"}, {beds.PatientOnTheWay, "#9cc3ea"},
	{beds.WrongWard, "#2e8b6e"}, {beds.OtherGroup, "#7b4fa3"},
	{beds.BlockedByIsolation, "#c75d9b"}, {beds.NotPrivate, "#e9b3d3"},
	{beds.Closed, "#666666"}, {beds.NoDemand, "#e2e2e2"},
	{beds.StoodDown, "#f3ecc2"},
}

const (
	margin      = 50
	barWidth    = 14
	panelWidth  = 24 * barWidth
	panelHeight = 200
)

// chart draws each run's average day as SVG: its unused beds by reason, and the people waiting.
func chart(summaries []summary) string {
	const legendLeft = margin + 2*(panelWidth+margin)
	rows := (len(summaries) + 1) / 2
	var svg strings.Builder
	fmt.Fprintf(&svg, `<svg xmlns="http://www.w3.org/2000/svg" width="%d" height="%d" font-family="sans-serif" font-size="12">`+"\n",
		legendLeft+160, margin+rows*(panelHeight+70))
	svg.WriteString(`<rect width="100%" height="100%" fill="white"/>` + "\n")
	fmt.Fprintf(&svg, `<text x="%d" y="26" font-size="16">Unused beds and waiting patients, through an average day</text>`+"\n", margin)

	top := scaleTop(summaries)
	for i, s := range summaries {
		fmt.Fprintf(&svg, `<g transform="translate(%d %d)">`+"\n", margin+i%2*(panelWidth+margin), margin+20+i/2*(panelHeight+70))
		drawPanel(&svg, s, top)
		svg.WriteString("</g>\n")
	}

	fmt.Fprintf(&svg, `<g transform="translate(%d %d)">`+"\n", legendLeft-20, margin+20)
	svg.WriteString(`<path d="M0 6h12" stroke="black" stroke-width="2"/><text x="18" y="10">patients waiting</text>` + "\n")
	for i, band := range bands {
		y := 20 * (len(bands) - i)
		fmt.Fprintf(&svg, `<rect y="%d" width="12" height="12" fill="%s"/><text x="18" y="%d">%s</text>`+"\n", y, band.color, y+10, band.use)
	}
	svg.WriteString("</g>\n</svg>\n")
	return svg.String()
}

// scaleTop is a multiple of 4 that's above all that any panel shows, so that they share a scale.
func scaleTop(summaries []summary) float64 {
	highest := 1.0
	for _, s := range summaries {
		for hourOfDay := range 24 {
			unused := 0.0
			for _, band := range bands {
				unused += s.meanBeds(hourOfDay, band.use)
			}
			highest = max(highest, unused, s.meanWaiting(hourOfDay))
		}
	}
	return 4 * math.Ceil(highest/4)
}

func drawPanel(svg *strings.Builder, s summary, top float64) {
	y := func(count float64) float64 { return panelHeight * (1 - count/top) }
	fmt.Fprintf(svg, `<text y="-10" font-weight="bold">%s: a mean wait of %.0f minutes</text>`+"\n",
		html.EscapeString(s.name), s.perPatient(s.wait.Total()))
	for count := 0.0; count <= top; count += top / 4 {
		fmt.Fprintf(svg, `<path d="M0 %.1fh%d" stroke="#eee"/><text x="-6" y="%.1f" text-anchor="end">%.0f</text>`+"\n",
			y(count), panelWidth, y(count)+4, count)
	}

	var line []string
	for hourOfDay := range 24 {
		x, stacked := hourOfDay*barWidth, 0.0
		for _, band := range bands {
			count := s.meanBeds(hourOfDay, band.use)
			stacked += count
			fmt.Fprintf(svg, `<rect x="%d" y="%.1f" width="%d" height="%.1f" fill="%s"/>`+"\n",
				x, y(stacked), barWidth-1, panelHeight*count/top, band.color)
		}
		line = append(line, fmt.Sprintf("%d,%.1f", x, y(s.meanWaiting(hourOfDay))))
		if hourOfDay%6 == 0 {
			fmt.Fprintf(svg, `<text x="%d" y="%d" text-anchor="middle">%02d:00</text>`+"\n", x, panelHeight+16, hourOfDay)
		}
	}
	fmt.Fprintf(svg, `<polyline points="%s" fill="none" stroke="black" stroke-width="2"/>`+"\n", strings.Join(line, " "))
}
