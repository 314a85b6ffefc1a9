package main

import (
	"encoding/csv"
	"errors"
	"io"
	"maps"
	"strconv"
	"strings"
	"testing"

	"tripsampler/sampler"
)

const month = feed(100_000)

func tableFor(t *testing.T, workers int, seed uint64) string {
	t.Helper()
	var table strings.Builder
	if err := run(month, workers, sampler.Settings{Size: 200, Guaranteed: 10, Seed: seed}, &table, io.Discard); err != nil {
		t.Fatal(err)
	}
	return table.String()
}

func number(t *testing.T, text string) int64 {
	t.Helper()
	n, err := strconv.ParseInt(text, 10, 64)
	if err != nil {
		t.Fatal(err)
	}
	return n
}

func TestTableStandsInForTheFeed(t *testing.T) {
	trips, fares := map[string]int{}, map[string]int64{}
	for id := range int64(month) {
		trip := month.trip(id)
		trips[trip.Market]++
		fares[trip.Market] += trip.Fare
	}
	if len(trips) != len(markets) {
		t.Fatalf("the feed leaves out a market: %v", trips)
	}

	for _, workers := range []int{1, 7} {
		records, err := csv.NewReader(strings.NewReader(tableFor(t, workers, 1))).ReadAll()
		if err != nil || len(records) != 201 {
			t.Fatalf("got %d records and error %v, want a heading and 200 rows", len(records), err)
		}

		seen, places, weights := map[int64]bool{}, map[string]int{}, map[string]int64{}
		for _, record := range records[1:] {
			trip := sampler.Trip{ID: number(t, record[0]), Market: record[1], Fare: number(t, record[2])}
			if seen[trip.ID] || trip != month.trip(trip.ID) {
				t.Errorf("%v is repeated, or isn't in the feed", trip)
			}
			seen[trip.ID] = true
			places[trip.Market]++
			weights[trip.Market] += number(t, record[3])
		}
		if !maps.Equal(weights, fares) {
			t.Errorf("weights add up to %v, want %v", weights, fares)
		}
		for name, count := range trips {
			if places[name] < min(10, count) {
				t.Errorf("%s has %d places for its %d trips", name, places[name], count)
			}
		}
	}
}

func TestSeedDecidesTheTable(t *testing.T) {
	table := tableFor(t, 4, 1)
	if table != tableFor(t, 4, 1) {
		t.Error("one seed gave two tables")
	}
	if table == tableFor(t, 4, 2) {
		t.Error("two seeds gave one table")
	}
}

func summaryFor(t *testing.T, month feed) string {
	t.Helper()
	var summary strings.Builder
	if err := run(month, 4, sampler.Settings{Size: 1000, Guaranteed: 20, Seed: 1}, io.Discard, &summary); err != nil {
		t.Fatal(err)
	}
	return summary.String()
}

func TestSummaryIsTheOneInTheReadme(t *testing.T) {
	want := `
        market   trips  estimate        margin  rows    true total  sum of weights
      Eastgate  267290    253492         25312   190   $4041427.48     $4041427.48
  Grand Harbor  640476    625731         32621   665  $14478543.29    $14478543.29
  Little Ferry      49        39     5 (rough)    20       $318.39         $318.39
     Millbrook   32174     28004  8283 (rough)    20    $384742.27      $384742.27
   Pine Hollow     199       171    51 (rough)    20      $1546.96        $1546.96
    Sun Valley   59812     60886          9176    85   $1793807.22     $1793807.22
Fares over $30 came to $8932193.87. The sample estimates $9124594.15, with a margin of $623049.52.
`
	if got := "\n" + summaryFor(t, 1_000_000); got != want {
		t.Errorf("got %s", got)
	}
}

func TestAtScaleSummaryIsRoughIfMarketsHaveFewThinnedRows(t *testing.T) {
	for estimate, settings := range map[string]sampler.Settings{
		"$20698520.26": {Size: 1000, Guaranteed: 20, Seed: 1, KeepFrom: 1},
		"$16272350.51": {Size: 6, Guaranteed: 1, Seed: 1},
	} {
		var summary strings.Builder
		err := run(1_000_000, 4, settings, io.Discard, &summary)
		_, rest, _ := strings.Cut(summary.String(), "The sample estimates "+estimate)
		if err != nil || !strings.Contains(rest, " (rough).") {
			t.Errorf("with %+v, got error %v and %s", settings, err, summary.String())
		}
	}
}

func TestSummaryOfATableWithEveryTripIsExact(t *testing.T) {
	for _, month := range []feed{0, 500} {
		got := summaryFor(t, month)
		if strings.Contains(got, "rough") || !strings.Contains(got, "with a margin of $0.00.") {
			t.Errorf("got %s", got)
		}
	}
}

func TestSummaryWarnsIfNoFareOverThirtyDollarsWasKept(t *testing.T) {
	var summary strings.Builder
	rows := []sampler.Row{{Trip: sampler.Trip{Market: "Eastgate", Fare: 3000}, Weight: 9000}}
	if err := writeSummary(&summary, 100, rows, 0); err != nil || !strings.Contains(summary.String(), "kept no such trip") {
		t.Errorf("got error %v and %s", err, summary.String())
	}
}

func TestSummaryWarnsIfDearTripsDoNotAllFit(t *testing.T) {
	for keepFrom, wantWarning := range map[int64]bool{3000: true, 15_000: false} {
		var summary strings.Builder
		err := run(month, 4, sampler.Settings{Size: 200, Guaranteed: 10, KeepFrom: keepFrom}, io.Discard, &summary)
		if err != nil || strings.Contains(summary.String(), "could be kept outright") != wantWarning {
			t.Errorf("from %d, got error %v and %s", keepFrom, err, summary.String())
		}
	}
}

func TestRefusedTripStopsTheJob(t *testing.T) {
	var table strings.Builder
	err := run(month, 2, sampler.Settings{Size: 59, Guaranteed: 10}, &table, io.Discard)
	if !errors.Is(err, sampler.ErrTooManyMarkets) || table.Len() > 0 {
		t.Errorf("got error %v and table %q", err, table.String())
	}
}
