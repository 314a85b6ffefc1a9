package sampler

import (
	"errors"
	"unicode/utf8"
)

// A ValuedRow is a row of a table, with the group and the value that you choose for it.
type ValuedRow struct {
	Row
	Group string
	Value int64 // The fare, 1 to count trips, or anything else that adds up.
}

// A Line is what a table says about some of its rows.
type Line struct {
	PaidRows int
	FreeRows int
	Estimate int64 // The total of the values, over all of the paid trips that the rows stand for.
	Margin   int64 // Unless Rough, the truth is within this of Estimate in about 95 samples of 100.
	Rough    bool  // The line rests on too few rows to trust Margin, even if it's 0.
}

// A GroupLine is the line for one group's rows.
type GroupLine struct {
	Name string
	Line
}

// Estimates has a line for each group, and one for the whole table.
type Estimates struct {
	Groups []GroupLine // In byte order of name. Their estimates add up exactly to Whole's.
	Whole  Line
}

// Estimate estimates totals from a table. It needs no sampler, and goroutines may call it at once.
// Pass the whole table, with any rows that you don't want in a group of their own.
//
// It returns a *RowError for the first faulty row, or else ErrTooLarge if a number wouldn't fit. If
// it runs out of memory it returns ErrLost, but no sampler is affected.
func Estimate(rows []ValuedRow) (Estimates, error) {
	for i, row := range rows {
		if badName := row.checkNames(); badName != nil {
			// The library can't be given this row, but it may find a fault in an earlier one.
			if _, err := estimate(rows[:i]); err != nil && !errors.Is(err, ErrTooLarge) {
				return Estimates{}, err
			}
			return Estimates{}, &RowError{i, badName}
		}
	}
	return estimate(rows)
}

func (row ValuedRow) checkNames() error {
	if !utf8.ValidString(row.Market) {
		return ErrMarketNotUTF8
	}
	if !utf8.ValidString(row.Group) {
		return ErrGroupNotUTF8
	}
	return nil
}
