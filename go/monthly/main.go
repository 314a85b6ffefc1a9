// Monthly samples a made-up month of trips on several workers, and merges their samples. It writes
// the table to standard output as CSV, and compares it with the whole feed on standard error.
package main

import (
	"encoding/csv"
	"errors"
	"flag"
	"fmt"
	"io"
	"math/rand/v2"
	"os"
	"slices"
	"sync"

	"tripsampler/sampler"
)

func main() {
	var settings sampler.Settings
	trips := flag.Int64("trips", 1_000_000, "trips in the month")
	workers := flag.Int("workers", 4, "workers that share the feed")
	flag.IntVar(&settings.Size, "size", 1000, "rows in the table")
	flag.IntVar(&settings.Guaranteed, "guaranteed", 20, "rows that each market is sure of")
	flag.Uint64Var(&settings.Seed, "seed", 1, "seed for the sampling")
	flag.Int64Var(&settings.KeepFrom, "keep", 0, "keep every fare of at least this many cents (0 turns this off)")
	flag.Parse()

	if err := run(feed(*trips), *workers, settings, os.Stdout, os.Stderr); err != nil {
		fmt.Fprintln(os.Stderr, "monthly:", err)
		os.Exit(1)
	}
}

func run(month feed, workers int, settings sampler.Settings, table, summary io.Writer) error {
	if month < 0 || workers < 1 {
		return errors.New("-trips must be at least 0, and -workers at least 1")
	}
	rows, err := sampleMonth(month, workers, settings)
	if err != nil {
		return err
	}
	if err := writeTable(table, rows); err != nil {
		return err
	}
	return writeSummary(summary, month, rows, settings.KeepFrom)
}

func sampleMonth(month feed, workers int, settings sampler.Settings) ([]sampler.Row, error) {
	merged, err := sampler.New(settings)
	if err != nil {
		return nil, err
	}
	defer merged.Free()

	parts, errs := make([][]sampler.Row, workers), make([]error, workers)
	seeds := rand.NewPCG(settings.Seed, 0)
	var group sync.WaitGroup
	for worker := range workers {
		own := settings
		own.Seed = seeds.Uint64()
		group.Go(func() { parts[worker], errs[worker] = samplePart(month, worker, workers, own) })
	}
	group.Wait()
	if err := errors.Join(errs...); err != nil {
		return nil, err
	}

	if err := merged.Merge(slices.Concat(parts...)); err != nil {
		return nil, err
	}
	return merged.ClosePeriod()
}

func samplePart(month feed, worker, workers int, settings sampler.Settings) ([]sampler.Row, error) {
	s, err := sampler.New(settings)
	if err != nil {
		return nil, err
	}
	defer s.Free()

	for id := int64(worker); id < int64(month); id += int64(workers) {
		if err := s.Push(month.trip(id)); err != nil {
			return nil, fmt.Errorf("trip %d: %w", id, err)
		}
	}
	return s.ClosePeriod()
}

func writeTable(out io.Writer, rows []sampler.Row) error {
	records := [][]string{{"id", "market", "fare_cents", "weight_cents"}}
	for _, row := range rows {
		records = append(records, []string{fmt.Sprint(row.ID), row.Market, fmt.Sprint(row.Fare), fmt.Sprint(row.Weight)})
	}
	return csv.NewWriter(out).WriteAll(records)
}
