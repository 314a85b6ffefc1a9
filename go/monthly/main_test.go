package main

import (
	"encoding/csv"
	"errors"
	"io"
	"maps"
	"strconv"
	"strings"
	"testing"

	"tripsampler/sampler"
)

const month = feed(100_000)

func tableFor(t *testing.T, workers int, seed uint64) string {
	t.Helper()
	var table strings.Builder
	if err := run(month, workers, sampler.Settings{Size: 200, Guaranteed: 10, Seed: seed}, &table, io.Discard); err != nil {
		t.Fatal(err)
	}
	return table.String()
}

func number(t *testing.T, text string) int64 {
	t.Helper()
	n, err := strconv.ParseInt(text, 10, 64)
	if err != nil {
		t.Fatal(err)
	}
	return n
}

func TestTableStandsInForTheFeed(t *testing.T) {
	trips, fares := map[string]int{}, map[string]int64{}
	for id := range int64(month) {
		trip := month.trip(id)
		trips[trip.Market]++
		fares[trip.Market] += trip.Fare
	}
	if len(trips) != len(markets) {
		t.Fatalf("the feed leaves out a market: %v", trips)
	}

	for _, workers := range []int{1, 7} {
		records, err := csv.NewReader(strings.NewReader(tableFor(t, workers, 1))).ReadAll()
		if err != nil || len(records) != 201 {
			t.Fatalf("got %d records and error %v, want a heading and 200 rows", len(records), err)
		}

		seen, places, weights := map[int64]bool{}, map[string]int{}, map[string]int64{}
		for _, record := range records[1:] {
			trip := sampler.Trip{ID: number(t, record[0]), Market: record[1], Fare: number(t, record[2])}
			if seen[trip.ID] || trip != month.trip(trip.ID) {
				t.Errorf("%v is repeated, or isn't in the feed", trip)
			}
			seen[trip.ID] = true
			places[trip.Market]++
			weights[trip.Market] += number(t, record[3])
		}
		if !maps.Equal(weights, fares) {
			t.Errorf("weights add up to %v, want %v", weights, fares)
		}
		for name, count := range trips {
			if places[name] < min(10, count) {
				t.Errorf("%s has %d places for its %d trips", name, places[name], count)
			}
		}
	}
}

func TestSeedDecidesTheTable(t *testing.T) {
	table := tableFor(t, 4, 1)
	if table != tableFor(t, 4, 1) {
		t.Error("one seed gave two tables")
	}
	if table == tableFor(t, 4, 2) {
		t.Error("two seeds gave one table")
	}
}

func TestRefusedTripStopsTheJob(t *testing.T) {
	var table strings.Builder
	err := run(month, 2, sampler.Settings{Size: 59, Guaranteed: 10}, &table, io.Discard)
	if !errors.Is(err, sampler.ErrTooManyMarkets) || table.Len() > 0 {
		t.Errorf("got error %v and table %q", err, table.String())
	}
}
