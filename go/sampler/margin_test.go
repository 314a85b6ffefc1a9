package sampler

import (
	"fmt"
	"math"
	"slices"
	"strconv"
	"testing"
	"time"
)

// In this feed, ferry lives on its guarantee, and bay opens halfway through.
func threeMarkets() []Trip {
	feed := make([]Trip, 4000)
	for id := range int64(len(feed)) {
		market := "metro"
		if id%101 == 0 {
			market = "ferry"
		} else if id%3 == 0 && id >= 2000 {
			market = "bay"
		}
		feed[id] = Trip{id, market, 500 + id*7919%4001}
	}
	return feed
}

func onePeriod(t *testing.T, settings Settings, fill func(*Sampler)) []Row {
	s, err := New(settings)
	if err != nil {
		t.Fatal(err)
	}
	defer s.Free()
	fill(s)
	rows, err := s.ClosePeriod()
	expectError(t, err, nil)
	return rows
}

// sampleByTurns gives the trips to the workers by turns, and merges their rows if there are several.
func sampleByTurns(t *testing.T, feed []Trip, workers int, settings Settings) []Row {
	settings.Seed *= uint64(workers + 1)
	var rows []Row
	for worker := range workers {
		rows = append(rows, onePeriod(t, settings, func(s *Sampler) {
			for at := worker; at < len(feed); at += workers {
				if err := s.Push(feed[at]); err != nil {
					t.Fatal(err)
				}
			}
		})...)
		settings.Seed++
	}
	if workers == 1 {
		return rows
	}
	return onePeriod(t, settings, func(s *Sampler) { expectError(t, s.Merge(rows), nil) })
}

// A question asks for the total of a value in each of some groups. "" is the whole table.
type question struct {
	name    string
	groupOf func(Trip) string
	groups  []string
	value   func(Trip) int64
}

func thousandOf(trip Trip) string { return strconv.FormatInt(trip.ID/1000, 10) }
func isRare(trip Trip) string     { return strconv.FormatBool(trip.ID%97 == 5) }
func fareOf(trip Trip) int64      { return trip.Fare }
func oneEach(Trip) int64          { return 1 }

var questions = []question{
	{"fares by thousand", thousandOf, []string{"0", "3"}, fareOf},
	{"trips by thousand", thousandOf, []string{"0", ""}, oneEach},
	// At size 400, this error rests on the four or so rows that are left out.
	{"fares by rarity", isRare, []string{"false"}, fareOf},
}

func (q question) truth(feed []Trip, group string) (total int64) {
	for _, trip := range feed {
		if group == "" || q.groupOf(trip) == group {
			total += q.value(trip)
		}
	}
	return total
}

func (q question) ask(t *testing.T, table []Row) Estimates {
	rows := make([]ValuedRow, len(table))
	for i, row := range table {
		rows[i] = ValuedRow{row, q.groupOf(row.Trip), q.value(row.Trip)}
	}
	answer, err := Estimate(rows)
	if err != nil {
		t.Fatal(err)
	}
	return answer
}

func lineOf(answer Estimates, name string) Line {
	if name == "" {
		return answer.Whole
	}
	at := slices.IndexFunc(answer.Groups, func(group GroupLine) bool { return group.Name == name })
	return answer.Groups[at].Line
}

func expectGoodMargins(t *testing.T, name string, answers []Estimates, group string, truth int64) {
	covered, margins, squares := 0, 0.0, 0.0
	for _, answer := range answers {
		line := lineOf(answer, group)
		miss := math.Abs(float64(line.Estimate - truth))
		if miss <= float64(line.Margin) && !line.Rough {
			covered++
		}
		margins += float64(line.Margin)
		squares += miss * miss
	}
	width := margins / math.Sqrt(squares*float64(len(answers)))
	t.Logf("%s, group %q: covered %d times, with a margin of %.2f times the error", name, group, covered, width)
	if covered < 920 || width > 2.5 {
		t.Errorf("%s, group %q: want at least 920 times, and at most 2.5", name, group)
	}
}

func TestAtScaleMarginsCoverTheTruth(t *testing.T) {
	feed := threeMarkets()
	for _, way := range []struct{ size, workers int }{{400, 1}, {400, 4}, {3000, 1}, {3000, 4}} {
		t.Run(fmt.Sprintf("%+v", way), func(t *testing.T) {
			t.Parallel()
			answers := make([][]Estimates, len(questions))
			for seed := range uint64(1000) {
				table := sampleByTurns(t, feed, way.workers, Settings{Size: way.size, Guaranteed: 20, Seed: seed})
				for i, q := range questions {
					answers[i] = append(answers[i], q.ask(t, table))
				}
			}
			for i, q := range questions {
				for _, group := range q.groups {
					expectGoodMargins(t, q.name, answers[i], group, q.truth(feed, group))
				}
			}
		})
	}
}

func TestAtScaleEstimatesAreQuick(t *testing.T) {
	names := make([]string, 100_000)
	for i := range names {
		names[i] = fmt.Sprint("name ", i)
	}
	rows := make([]ValuedRow, 1_000_000)
	for i := range rows {
		id := int64(i * 7919 % len(rows))
		rows[i] = ValuedRow{Row{Trip{id, names[id%300], 1000}, 5000}, names[id%100_000], 1000}
	}
	start := time.Now()
	answer, err := Estimate(rows)
	took := time.Since(start)
	t.Log("a million rows took", took)
	if err != nil || took > 10*time.Second || len(answer.Groups) != 100_000 {
		t.Fatalf("got %d groups and error %v, want 100,000 within 10 s", len(answer.Groups), err)
	}
	if answer.Whole != (Line{PaidRows: 1_000_000, Estimate: 5_000_000_000}) {
		t.Errorf("the whole table's line is %+v", answer.Whole)
	}
	for _, group := range answer.Groups {
		if group.PaidRows != 10 || group.Estimate != 50_000 || group.Margin <= 0 || !group.Rough {
			t.Fatalf("a group's line is %+v", group)
		}
	}
}
