package sampler

import (
	"errors"
	"math/rand/v2"
	"slices"
	"strconv"
	"testing"
)

// Checks

func expectError(t *testing.T, got, want error) {
	t.Helper()
	if !errors.Is(got, want) {
		t.Errorf("got error %v, want %v", got, want)
	}
}

func expectRowError(t *testing.T, got error, index int, reason error) {
	t.Helper()
	var refused *RowError
	if !errors.As(got, &refused) || *refused != (RowError{index, reason}) {
		t.Errorf("got error %v, want row %d: %v", got, index, reason)
	}
}

// expectLines expects Estimate to give these lines.
func expectLines(t *testing.T, rows []ValuedRow, whole Line, groups ...GroupLine) {
	t.Helper()
	if got, err := Estimate(rows); err != nil || got.Whole != whole || !slices.Equal(got.Groups, groups) {
		t.Errorf("got %v and error %v, want %v and %v", got, err, groups, whole)
	}
}

// expectFaultyRow expects Estimate to refuse the rows.
func expectFaultyRow(t *testing.T, rows []ValuedRow, index int, reason error) {
	t.Helper()
	got, err := Estimate(rows)
	expectRowError(t, err, index, reason)
	if got.Groups != nil || got.Whole != (Line{}) {
		t.Errorf("got %v, want no lines", got)
	}
}

// expectRows closes the sampler's period.
func expectRows(t *testing.T, s *Sampler, want ...Row) {
	t.Helper()
	if got, err := s.ClosePeriod(); err != nil || !slices.Equal(got, want) {
		t.Errorf("got %v and error %v, want %v", got, err, want)
	}
}

func expectOverflow(t *testing.T, s *Sampler, want bool) {
	t.Helper()
	if got, err := s.DearTripsOverflowed(); got != want || err != nil {
		t.Errorf("DearTripsOverflowed gave %v and error %v, want %v", got, err, want)
	}
}

func sumsOf(rows []Row) (ids, weights int64) {
	for _, row := range rows {
		ids += row.ID
		weights += row.Weight
	}
	return ids, weights
}

// Feeds

// usualFare scatters fares evenly from $5 to $45.
func usualFare(id int64) int64 { return 500 + id*7919%4001 }

func feedOf(trips int64, tripFor func(id int64) Trip) []Trip {
	feed := make([]Trip, trips)
	for id := range trips {
		feed[id] = tripFor(id)
	}
	return feed
}

// asRows gives each trip its fare as its weight.
func asRows(feed []Trip) []Row {
	rows := make([]Row, len(feed))
	for i, trip := range feed {
		rows[i] = Row{trip, trip.Fare}
	}
	return rows
}

// A burst is a run of trips in one market, whose fares are at least least and below least + spread.
type burst struct {
	number        int64 // Bursts with different numbers have different ids.
	market        int
	least, spread int64
	trips         int64
}

func (b burst) draw(random *rand.Rand) []Trip {
	market := strconv.Itoa(b.market)
	return feedOf(b.trips, func(at int64) Trip {
		return Trip{b.number<<32 + at, market, b.least + random.Int64N(b.spread)}
	})
}

// Sampling

func newSampler(t testing.TB, size, guaranteed int) *Sampler {
	t.Helper()
	s, err := New(Settings{Size: size, Guaranteed: guaranteed, Seed: 1})
	if err != nil {
		t.Fatal(err)
	}
	t.Cleanup(s.Free)
	return s
}

// onePeriod returns the table of a new sampler that fill has been given, and frees it.
func onePeriod(t *testing.T, settings Settings, fill func(*Sampler)) []Row {
	s, err := New(settings)
	if err != nil {
		t.Fatal(err)
	}
	defer s.Free()
	fill(s)
	rows, err := s.ClosePeriod()
	expectError(t, err, nil)
	return rows
}

func pushAll(t *testing.T, s *Sampler, feed []Trip) {
	for _, trip := range feed {
		if err := s.Push(trip); err != nil {
			t.Fatal(err)
		}
	}
}

// sampleOf pushes the feed to one sampler. If there are workers, it instead deals the feed to them by
// turns, and merges their tables. Their seeds are then 1,000, 2,000 and so on more than its own.
func sampleOf(t *testing.T, feed []Trip, settings Settings, workers ...Settings) []Row {
	if len(workers) == 0 {
		return onePeriod(t, settings, func(s *Sampler) { pushAll(t, s, feed) })
	}
	var rows []Row
	for worker, own := range workers {
		var share []Trip
		for at := worker; at < len(feed); at += len(workers) {
			share = append(share, feed[at])
		}
		own.Seed = settings.Seed + 1000*uint64(worker+1)
		rows = append(rows, sampleOf(t, share, own)...)
	}
	return onePeriod(t, settings, func(s *Sampler) { expectError(t, s.Merge(rows), nil) })
}

func workersLike(settings Settings, count int) []Settings {
	return slices.Repeat([]Settings{settings}, count)
}

// Estimating

// A question asks for the total of a value in each group of trips.
type question struct {
	groupOf func(Trip) string
	value   func(Trip) int64
}

func fareOf(trip Trip) int64 { return trip.Fare }
func oneEach(Trip) int64     { return 1 }

// faresWhere puts the trips that match in the group "true", and the others in "false".
func faresWhere(matches func(Trip) bool) question {
	return question{func(trip Trip) string { return strconv.FormatBool(matches(trip)) }, fareOf}
}

func (q question) truth(feed []Trip, group string) (total int64) {
	for _, trip := range feed {
		if q.groupOf(trip) == group {
			total += q.value(trip)
		}
	}
	return total
}

func (q question) ask(t *testing.T, table []Row) Estimates {
	rows := make([]ValuedRow, len(table))
	for i, row := range table {
		rows[i] = ValuedRow{row, q.groupOf(row.Trip), q.value(row.Trip)}
	}
	answer, err := Estimate(rows)
	if err != nil {
		t.Fatal(err)
	}
	return answer
}

// lineOf panics if the group has no line.
func lineOf(answer Estimates, group string) Line {
	at := slices.IndexFunc(answer.Groups, func(each GroupLine) bool { return each.Name == group })
	return answer.Groups[at].Line
}

func covers(line Line, truth int64) bool {
	return line.Estimate-line.Margin <= truth && truth <= line.Estimate+line.Margin
}
