package main

import (
	"fmt"
	"io"
	"maps"
	"slices"
	"text/tabwriter"

	"tripsampler/sampler"
)

// A summary compares a table with the feed that it was drawn from.
type summary struct {
	keepFrom    int64
	feed, table tally
	estimates   estimates
}

func writeSummary(out io.Writer, month feed, rows []sampler.Row, keepFrom int64) error {
	estimates, err := estimateFrom(rows)
	if err != nil {
		return err
	}
	return summary{keepFrom, tallyFeed(month, keepFrom), tallyTable(rows, keepFrom), estimates}.print(out)
}

// A tally adds up some rows. In a feed, each trip is a row that weighs its fare.
type tally struct {
	rows, cents     map[string]int64 // By market.
	centsOverThirty int64            // The fares of the rows that are over $30.
	dearOutright    int              // The dear rows that weigh just their fare.
}

func newTally() tally { return tally{rows: map[string]int64{}, cents: map[string]int64{}} }

func (t *tally) add(row sampler.Row, keepFrom int64) {
	t.rows[row.Market]++
	t.cents[row.Market] += row.Weight
	if group, fare := faresByPrice(row.Trip); group == overThirtyDollars {
		t.centsOverThirty += fare
	}
	if keepFrom > 0 && row.Fare >= keepFrom && row.Weight == row.Fare {
		t.dearOutright++
	}
}

func tallyFeed(month feed, keepFrom int64) tally {
	total := newTally()
	for id := range int64(month) {
		trip := month.trip(id)
		total.add(sampler.Row{Trip: trip, Weight: trip.Fare}, keepFrom)
	}
	return total
}

func tallyTable(rows []sampler.Row, keepFrom int64) tally {
	total := newTally()
	for _, row := range rows {
		total.add(row, keepFrom)
	}
	return total
}

// estimates are what a table alone says about its feed.
type estimates struct {
	trips           map[string]sampler.Line // By market.
	centsOverThirty sampler.Line
}

func estimateFrom(rows []sampler.Row) (estimates, error) {
	trips, err := ask(rows, tripsByMarket)
	if err != nil {
		return estimates{}, err
	}
	fares, err := ask(rows, faresByPrice)
	if err != nil {
		return estimates{}, err
	}
	return estimates{trips, fares[overThirtyDollars]}, nil
}

// A question gives each trip a group and a value. The sampler knew nothing about it.
type question func(sampler.Trip) (group string, value int64)

const overThirtyDollars = "over $30"

func tripsByMarket(trip sampler.Trip) (string, int64) { return trip.Market, 1 }

func faresByPrice(trip sampler.Trip) (string, int64) {
	if trip.Fare > 3000 {
		return overThirtyDollars, trip.Fare
	}
	return "the rest", trip.Fare
}

// ask returns each group's line, by its name.
func ask(rows []sampler.Row, q question) (map[string]sampler.Line, error) {
	valued := make([]sampler.ValuedRow, len(rows))
	for i, row := range rows {
		group, value := q(row.Trip)
		valued[i] = sampler.ValuedRow{Row: row, Group: group, Value: value}
	}
	estimates, err := sampler.Estimate(valued)
	if err != nil {
		return nil, err
	}
	lines := map[string]sampler.Line{}
	for _, group := range estimates.Groups {
		lines[group.Name] = group.Line
	}
	return lines, nil
}

func (s summary) print(out io.Writer) error {
	columns := tabwriter.NewWriter(out, 0, 0, 2, ' ', tabwriter.AlignRight)
	fmt.Fprintln(columns, "market\ttrips\testimate\tmargin\trows\ttrue total\tsum of weights\t")
	for _, name := range slices.Sorted(maps.Keys(s.feed.rows)) {
		line := s.estimates.trips[name]
		fmt.Fprintf(columns, "%s\t%d\t%d\t%d%s\t%d\t%s\t%s\t\n",
			name, s.feed.rows[name], line.Estimate, line.Margin, roughMark(line.Rough),
			s.table.rows[name], dollars(s.feed.cents[name]), dollars(s.table.cents[name]))
	}
	line := s.estimates.centsOverThirty
	fmt.Fprintf(columns, "Fares over $30 came to %s. The sample estimates %s, with a margin of %s%s.\n",
		dollars(s.feed.centsOverThirty), dollars(line.Estimate), dollars(line.Margin), roughMark(line.Rough))
	if line.PaidRows == 0 {
		fmt.Fprintln(columns, "It kept no such trip, which doesn't prove that there were none.")
	}
	if s.table.dearOutright < s.feed.dearOutright {
		fmt.Fprintf(columns, "Only %d of the %d fares of %s or more could be kept outright. Raise -keep or -size.\n",
			s.table.dearOutright, s.feed.dearOutright, dollars(s.keepFrom))
	}
	return columns.Flush()
}

func roughMark(rough bool) string {
	if rough {
		return " (rough)"
	}
	return ""
}

func dollars(cents int64) string { return fmt.Sprintf("$%d.%02d", cents/100, cents%100) }
