// Monthly samples a made-up month of trips on several workers, and merges their samples. It writes
// the table to standard output as CSV, and compares it with the whole feed on standard error.
package main

import (
	"encoding/csv"
	"errors"
	"flag"
	"fmt"
	"io"
	"maps"
	"math/rand/v2"
	"os"
	"slices"
	"sync"
	"text/tabwriter"

	"tripsampler/sampler"
)

func main() {
	var settings sampler.Settings
	trips := flag.Int64("trips", 1_000_000, "trips in the month")
	workers := flag.Int("workers", 4, "workers that share the feed")
	flag.IntVar(&settings.Size, "size", 1000, "rows in the table")
	flag.IntVar(&settings.Guaranteed, "guaranteed", 20, "rows that each market is sure of")
	flag.Uint64Var(&settings.Seed, "seed", 1, "seed for the sampling")
	flag.Int64Var(&settings.KeepFrom, "keep", 0, "keep every fare of at least this many cents (0 turns this off)")
	flag.Parse()

	if err := run(feed(*trips), *workers, settings, os.Stdout, os.Stderr); err != nil {
		fmt.Fprintln(os.Stderr, "monthly:", err)
		os.Exit(1)
	}
}

func run(month feed, workers int, settings sampler.Settings, table, summary io.Writer) error {
	if month < 0 || workers < 1 {
		return errors.New("-trips must be at least 0, and -workers at least 1")
	}
	rows, err := sampleMonth(month, workers, settings)
	if err != nil {
		return err
	}
	if err := writeTable(table, rows); err != nil {
		return err
	}
	return writeSummary(summary, month, rows, settings.KeepFrom)
}

func sampleMonth(month feed, workers int, settings sampler.Settings) ([]sampler.Row, error) {
	merged, err := sampler.New(settings)
	if err != nil {
		return nil, err
	}
	defer merged.Free()

	parts, errs := make([][]sampler.Row, workers), make([]error, workers)
	seeds := rand.NewPCG(settings.Seed, 0)
	var group sync.WaitGroup
	for worker := range workers {
		own := settings
		own.Seed = seeds.Uint64()
		group.Go(func() { parts[worker], errs[worker] = samplePart(month, worker, workers, own) })
	}
	group.Wait()
	if err := errors.Join(errs...); err != nil {
		return nil, err
	}

	if err := merged.Merge(slices.Concat(parts...)); err != nil {
		return nil, err
	}
	return merged.ClosePeriod()
}

func samplePart(month feed, worker, workers int, settings sampler.Settings) ([]sampler.Row, error) {
	s, err := sampler.New(settings)
	if err != nil {
		return nil, err
	}
	defer s.Free()

	for id := int64(worker); id < int64(month); id += int64(workers) {
		if err := s.Push(month.trip(id)); err != nil {
			return nil, fmt.Errorf("trip %d: %w", id, err)
		}
	}
	return s.ClosePeriod()
}

func writeTable(out io.Writer, rows []sampler.Row) error {
	records := [][]string{{"id", "market", "fare_cents", "weight_cents"}}
	for _, row := range rows {
		records = append(records, []string{fmt.Sprint(row.ID), row.Market, fmt.Sprint(row.Fare), fmt.Sprint(row.Weight)})
	}
	return csv.NewWriter(out).WriteAll(records)
}

// totals counts trips, and adds up weights, for each market.
type totals struct{ trips, cents map[string]int64 }

func newTotals() *totals { return &totals{trips: map[string]int64{}, cents: map[string]int64{}} }

func (t *totals) add(trip sampler.Trip, weight int64) {
	t.trips[trip.Market]++
	t.cents[trip.Market] += weight
}

// A question gives each trip a group and a value. The sampler knew nothing about it.
type question func(sampler.Trip) (group string, value int64)

const overThirtyDollars = "over $30"

func tripsByMarket(trip sampler.Trip) (string, int64) { return trip.Market, 1 }

func faresByPrice(trip sampler.Trip) (string, int64) {
	if trip.Fare > 3000 {
		return overThirtyDollars, trip.Fare
	}
	return "the rest", trip.Fare
}

// ask returns each group's line, by its name.
func ask(rows []sampler.Row, q question) (map[string]sampler.Line, error) {
	valued := make([]sampler.ValuedRow, len(rows))
	for i, row := range rows {
		group, value := q(row.Trip)
		valued[i] = sampler.ValuedRow{Row: row, Group: group, Value: value}
	}
	estimates, err := sampler.Estimate(valued)
	if err != nil {
		return nil, err
	}
	lines := map[string]sampler.Line{}
	for _, group := range estimates.Groups {
		lines[group.Name] = group.Line
	}
	return lines, nil
}

func writeSummary(out io.Writer, month feed, rows []sampler.Row, keepFrom int64) error {
	trips, err := ask(rows, tripsByMarket)
	if err != nil {
		return err
	}
	fares, err := ask(rows, faresByPrice)
	if err != nil {
		return err
	}

	actual, sampled, trueOverThirty := newTotals(), newTotals(), int64(0)
	isDear := func(trip sampler.Trip) bool { return keepFrom > 0 && trip.Fare >= keepFrom }
	dearTrips, keptOutright := 0, 0
	for id := range int64(month) {
		trip := month.trip(id)
		actual.add(trip, trip.Fare)
		if group, fare := faresByPrice(trip); group == overThirtyDollars {
			trueOverThirty += fare
		}
		if isDear(trip) {
			dearTrips++
		}
	}
	for _, row := range rows {
		sampled.add(row.Trip, row.Weight)
		if isDear(row.Trip) && row.Weight == row.Fare {
			keptOutright++
		}
	}

	columns := tabwriter.NewWriter(out, 0, 0, 2, ' ', tabwriter.AlignRight)
	fmt.Fprintln(columns, "market\ttrips\testimate\tmargin\trows\ttrue total\tsum of weights\t")
	for _, name := range slices.Sorted(maps.Keys(actual.trips)) {
		line := trips[name]
		fmt.Fprintf(columns, "%s\t%d\t%d\t%d%s\t%d\t%s\t%s\t\n",
			name, actual.trips[name], line.Estimate, line.Margin, roughMark(line.Rough),
			sampled.trips[name], dollars(actual.cents[name]), dollars(sampled.cents[name]))
	}
	line := fares[overThirtyDollars]
	fmt.Fprintf(columns, "Fares over $30 came to %s. The sample estimates %s, with a margin of %s%s.\n",
		dollars(trueOverThirty), dollars(line.Estimate), dollars(line.Margin), roughMark(line.Rough))
	if line.PaidRows == 0 {
		fmt.Fprintln(columns, "It kept no such trip, which doesn't prove that there were none.")
	}
	if keptOutright < dearTrips {
		fmt.Fprintf(columns, "Only %d of the %d fares of %s or more could be kept outright. Raise -keep or -size.\n",
			keptOutright, dearTrips, dollars(keepFrom))
	}
	return columns.Flush()
}

func roughMark(rough bool) string {
	if rough {
		return " (rough)"
	}
	return ""
}

func dollars(cents int64) string { return fmt.Sprintf("$%d.%02d", cents/100, cents%100) }
