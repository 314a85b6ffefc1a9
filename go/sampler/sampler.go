// Package sampler keeps a fixed-size sample of a stream of trips, chosen in proportion to fare, with
// some places guaranteed to every market. It wraps the Stet library, which has all of the rules.
package sampler

/*
#cgo LDFLAGS: ${SRCDIR}/lib/libtrip_sampler.a
#include <stdlib.h>
#include "lib/trip_sampler.h"

// All that the library writes to. It's in C's memory, since the library keeps pointers to its heap,
// and since a result in Go's memory would cost an allocation for each trip.
typedef struct {
  trip_sampler_Heap heap;
  trip_sampler_SamplerOrBadSettings made;
  trip_sampler_NothingOrRefusal pushed;
  trip_sampler_NothingOrRefusedRow merged;
  bool overflowed;
  trip_sampler_RowList drained;
} sampler_state;

// The same, for one call of Estimate.
typedef struct {
  trip_sampler_Heap heap;
  trip_sampler_EstimatesOrRefusedRowOrTooLarge answer;
} estimate_state;
*/
import "C"

import (
	_ "embed"
	"errors"
	"fmt"
	"runtime"
	"sync"
	"unicode/utf8"
	"unsafe"
)

// This makes Go's build cache notice when the library has been rebuilt.
//
//go:embed lib/libtrip_sampler.a
var _ string

// New refuses these settings.
var (
	ErrNoGuaranteedPlace    = errors.New("each market must be guaranteed at least one place")
	ErrGuaranteeExceedsSize = errors.New("a market's guaranteed places exceed the sample's size")
	ErrNegativeAmount       = errors.New("the amount to keep fares from is negative")
)

// Push and Merge refuse these inputs, and leave the sampler as it was.
var (
	ErrNegativeFare    = errors.New("the fare is negative")
	ErrWeightBelowFare = errors.New("the weight is less than the fare")
	ErrDuplicateTrip   = errors.New("the trip would be in the sample twice")
	ErrTooManyMarkets  = errors.New("the sample has no room to guarantee places to another market")
	ErrTotalTooLarge   = errors.New("the period's total would not fit in an int64")
	ErrTooFewRows      = errors.New("the market has lost trips, and has too few rows to fill its guaranteed places")
	ErrMarketNotUTF8   = errors.New("the market's name is not valid UTF-8")
)

// Estimate refuses these, and also ErrNegativeFare, ErrWeightBelowFare, ErrDuplicateTrip and
// ErrMarketNotUTF8.
var (
	ErrFreeRowHasWeight = errors.New("the trip is free, but has a weight")
	ErrGroupNotUTF8     = errors.New("the group's name is not valid UTF-8")
	ErrTooLarge         = errors.New("a share, an estimate or a margin is too large for an int64")
)

// After these, the sampler can't be used again.
var (
	ErrFreed = errors.New("the sampler has been freed")
	// ErrLost means that the library ran out of memory or met a bug.
	ErrLost = errors.New("the sample was lost")
)

var settingsErrors = [...]error{
	C.trip_sampler_BadSettings_no_guaranteed_place:    ErrNoGuaranteedPlace,
	C.trip_sampler_BadSettings_guarantee_exceeds_size: ErrGuaranteeExceedsSize,
	C.trip_sampler_BadSettings_negative_amount:        ErrNegativeAmount,
}

var refusalErrors = [...]error{
	C.trip_sampler_Refusal_negative_fare:       ErrNegativeFare,
	C.trip_sampler_Refusal_weight_below_fare:   ErrWeightBelowFare,
	C.trip_sampler_Refusal_duplicate_trip:      ErrDuplicateTrip,
	C.trip_sampler_Refusal_too_many_markets:    ErrTooManyMarkets,
	C.trip_sampler_Refusal_total_too_large:     ErrTotalTooLarge,
	C.trip_sampler_Refusal_too_few_rows:        ErrTooFewRows,
	C.trip_sampler_Refusal_free_row_has_weight: ErrFreeRowHasWeight,
}

// Settings describe a sample. A period has room for Size / Guaranteed markets.
type Settings struct {
	Size       int    // The most trips that the sample holds.
	Guaranteed int    // The places that each market is sure of, if it has that many trips.
	Seed       uint64 // The same seed and calls give the same sample. Give each worker its own.

	// Trips whose fares are at least this many cents are kept outright, unless it's 0. They take places
	// from the others, and if they don't all fit, the cheapest of them are sampled too.
	KeepFrom int64
}

// A Trip is one record of the feed.
type Trip struct {
	ID     int64
	Market string
	Fare   int64 // In cents.
}

// A Row is a sampled trip.
type Row struct {
	Trip
	Weight int64 // The fares that this trip stands for, including its own, in cents.
}

// A RowError names the row that made Merge or Estimate refuse.
type RowError struct {
	Index int
	Err   error
}

func (e *RowError) Error() string { return fmt.Sprintf("row %d: %v", e.Index, e.Err) }
func (e *RowError) Unwrap() error { return e.Err }

// A Sampler holds one period's sample. Goroutines may share one, and their calls take turns.
type Sampler struct {
	mutex sync.Mutex
	state *C.sampler_state
	// The bytes that the heap held when it was last renewed in this period, or 0.
	renewedSize C.size_t
}

// New returns an empty sampler. Call Free when you have finished with it.
func New(settings Settings) (*Sampler, error) {
	state := (*C.sampler_state)(C.calloc(1, C.sizeof_sampler_state))
	if state == nil {
		return nil, fmt.Errorf("%w: out of memory", ErrLost)
	}
	s := &Sampler{state: state}
	err := s.use(func(state *C.sampler_state, _ *C.trip_sampler_Sampler) error {
		status := C.trip_sampler_try_Sampler_new(&state.heap, C.int64_t(settings.Size), C.int64_t(settings.Guaranteed),
			C.uint64_t(settings.Seed), C.int64_t(settings.KeepFrom), &state.made)
		if status != C.trip_sampler_RETURNED {
			return lost()
		}
		if state.made.kind == C.trip_sampler_SamplerOrBadSettings_failed {
			return settingsErrors[*(*C.trip_sampler_BadSettings)(unsafe.Pointer(&state.made.anon0))]
		}
		return nil
	})
	if err != nil {
		s.Free()
		return nil, err
	}
	return s, nil
}

// Push offers a trip to the sample. A trip that's refused isn't counted in its market's total.
func (s *Sampler) Push(trip Trip) error {
	// The library would stop on bad text, and that loses the sample.
	if !utf8.ValidString(trip.Market) {
		return ErrMarketNotUTF8
	}
	return s.use(func(state *C.sampler_state, handle *C.trip_sampler_Sampler) error {
		market := C.trip_sampler_Str{data: chars(trip.Market), size: C.size_t(len(trip.Market))}
		status := C.trip_sampler_try_Sampler_push(&state.heap, handle,
			C.int64_t(trip.ID), market, C.int64_t(trip.Fare), &state.pushed)
		if status != C.trip_sampler_RETURNED {
			return lost()
		}
		if state.pushed.kind == C.trip_sampler_NothingOrRefusal_failed {
			return refusalErrors[*(*C.trip_sampler_Refusal)(unsafe.Pointer(&state.pushed.anon0))]
		}
		return nil
	})
}

// Merge takes in rows that other samplers returned from ClosePeriod. It takes all of them, or returns
// a *RowError and takes none. The samplers should have seen different trips, and have this one's
// Guaranteed and KeepFrom, and at least its Size, since a merge can't bring back what they dropped.
//
// Pass a market's rows together. If one weighs more than its fare, and this call has fewer than
// Guaranteed rows of that market, the merge is refused with ErrTooFewRows.
//
// A merge that includes every ID of one that this period accepted is refused with ErrDuplicateTrip.
// Leave out all of that merge's rows, and not just the one that's named, or the rest may count twice.
func (s *Sampler) Merge(rows []Row) error {
	var names pinnedNames
	defer names.release()

	converted := make([]C.trip_sampler_Row, len(rows))
	for i, row := range rows {
		if !utf8.ValidString(row.Market) {
			return &RowError{i, ErrMarketNotUTF8}
		}
		converted[i] = C.trip_sampler_Row{
			id: C.int64_t(row.ID), market: names.add(row.Market), fare: C.int64_t(row.Fare), weight: C.int64_t(row.Weight),
		}
	}

	return s.use(func(state *C.sampler_state, handle *C.trip_sampler_Sampler) error {
		slice := C.trip_sampler_RowSlice{data: unsafe.SliceData(converted), size: C.size_t(len(converted))}
		if C.trip_sampler_try_Sampler_merge(&state.heap, handle, slice, &state.merged) != C.trip_sampler_RETURNED {
			return lost()
		}
		if state.merged.kind == C.trip_sampler_NothingOrRefusedRow_failed {
			refused := (*C.trip_sampler_RefusedRow)(unsafe.Pointer(&state.merged.anon0))
			return &RowError{int(refused.index), refusalErrors[refused.reason]}
		}
		s.renewSwollenHeap()
		return nil
	})
}

// These decide how far merges may swell a heap. README.md's bound on memory, which is memoryBound in
// memory_test.go, has to leave room for them.
const (
	// A renewed heap's lists are full, so it may double at once. That mustn't cause another renewal.
	// The bound's bytes for each place and market allow for this many times a renewed heap.
	heapGrowthFactor = 3
	// A small heap isn't worth renewing. This comes out of the bound's fixed 300 KB.
	heapSlackBytes = 64 << 10
)

// largestHeap is the most bytes that the heap may hold after a merge, without being renewed.
func (s *Sampler) largestHeap() C.size_t { return heapGrowthFactor*s.renewedSize + heapSlackBytes }

// renewSwollenHeap moves the sampler to a new heap, if its own has grown a lot. A heap never gives
// back its small blocks, and a merge can briefly need one for each row.
func (s *Sampler) renewSwollenHeap() {
	if s.state.heap.size <= s.largestHeap() {
		return
	}
	// If there's no memory for the copy, the original is unharmed, and stays.
	spare := (*C.sampler_state)(C.calloc(1, C.sizeof_sampler_state))
	if spare == nil {
		return
	}
	spare.heap.limit = s.state.heap.limit
	if C.trip_sampler_try_Sampler_duplicate(&spare.heap, handleIn(s.state), handleIn(spare)) == C.trip_sampler_RETURNED {
		s.state, spare = spare, s.state
		s.renewedSize = s.state.heap.size
	}
	freeState(spare)
}

// DearTripsOverflowed reports whether this period's trips at or above KeepFrom have failed to fit, so
// that some were sampled with the others. Asking changes nothing. It speaks of this sampler alone, so
// ask each worker and the merged sampler, before you close their periods.
func (s *Sampler) DearTripsOverflowed() (bool, error) {
	overflowed := false
	err := s.use(func(state *C.sampler_state, handle *C.trip_sampler_Sampler) error {
		if C.trip_sampler_try_Sampler_dear_trips_overflowed(&state.heap, handle, &state.overflowed) != C.trip_sampler_RETURNED {
			return lost()
		}
		overflowed = bool(state.overflowed)
		return nil
	})
	return overflowed, err
}

// ClosePeriod returns the sample, market by market, and begins a period with no trips, markets or merges.
func (s *Sampler) ClosePeriod() ([]Row, error) {
	var rows []Row
	err := s.use(func(state *C.sampler_state, handle *C.trip_sampler_Sampler) error {
		if C.trip_sampler_try_Sampler_close_period(&state.heap, handle, &state.drained) != C.trip_sampler_RETURNED {
			return lost()
		}
		rows = copyRows(&state.drained)
		s.renewedSize = 0
		if C.trip_sampler_try_drop_RowList(&state.heap, &state.drained) != C.trip_sampler_RETURNED {
			return lost()
		}
		return nil
	})
	return rows, err
}

// Free releases the sampler's memory, which Go's collector doesn't. Calling it again does nothing.
func (s *Sampler) Free() {
	s.mutex.Lock()
	defer s.mutex.Unlock()
	if s.state != nil {
		freeState(s.state)
		s.state = nil
	}
}

func freeState(state *C.sampler_state) {
	C.trip_sampler_free_heap(&state.heap)
	C.free(unsafe.Pointer(state))
}

func handleIn(state *C.sampler_state) *C.trip_sampler_Sampler {
	return (*C.trip_sampler_Sampler)(unsafe.Pointer(&state.made.anon0))
}

// use gives call the sampler to itself. It stays on one thread, which is where lost finds its reason.
func (s *Sampler) use(call func(*C.sampler_state, *C.trip_sampler_Sampler) error) error {
	s.mutex.Lock()
	defer s.mutex.Unlock()
	if s.state == nil {
		return ErrFreed
	}
	runtime.LockOSThread()
	defer runtime.UnlockOSThread()
	return call(s.state, handleIn(s.state))
}

func lost() error {
	return fmt.Errorf("%w: %s", ErrLost, C.GoString(C.trip_sampler_stopped()))
}

func chars(text string) *C.char {
	return (*C.char)(unsafe.Pointer(unsafe.StringData(text)))
}

// pinnedNames holds the names in a list of rows, since C may only be given a list whose pointers are
// pinned. Pinning a short string can take microseconds when rows share it, so those are copied into a
// few buffers, and each buffer is pinned once.
type pinnedNames struct {
	pinner runtime.Pinner
	buffer []byte
	used   int
}

// A longer name costs more time and memory to copy for each row than to pin where it lies.
const longestCopiedName = 512

// add returns the name in a form that C may read until release.
func (p *pinnedNames) add(name string) C.trip_sampler_Text {
	if len(name) > longestCopiedName {
		p.pinner.Pin(chars(name))
		return C.trip_sampler_Text{data: chars(name), size: C.size_t(len(name))}
	}
	// A buffer always has a byte to spare, for an empty name to point to.
	if p.used+len(name) >= len(p.buffer) {
		p.buffer, p.used = make([]byte, 2*len(p.buffer)+len(name)+1), 0
		p.pinner.Pin(&p.buffer[0])
	}
	unused := p.buffer[p.used:]
	p.used += copy(unused, name)
	return C.trip_sampler_Text{data: (*C.char)(unsafe.Pointer(&unused[0])), size: C.size_t(len(name))}
}

func (p *pinnedNames) release() { p.pinner.Unpin() }

// copyText never reads the pointer of an empty text, which may not be one that Go can hold.
func copyText(text *C.trip_sampler_Text) string {
	if text.size == 0 {
		return ""
	}
	return string(unsafe.Slice((*byte)(unsafe.Pointer(text.data)), text.size))
}

// copyRows never reads the pointer of an empty list, for the same reason.
func copyRows(list *C.trip_sampler_RowList) []Row {
	rows := make([]Row, list.size)
	for i := range rows {
		row := &unsafe.Slice(list.data, list.size)[i]
		rows[i] = Row{Trip{int64(row.id), copyText(&row.market), int64(row.fare)}, int64(row.weight)}
	}
	return rows
}

// estimate calls the library, which needs every name to be UTF-8. It isn't in estimate.go, because
// cgo calls the header's types inconsistent if two files use them.
func estimate(rows []ValuedRow) (Estimates, error) {
	var names pinnedNames
	defer names.release()
	converted := convertValuedRows(rows, &names)

	state := (*C.estimate_state)(C.calloc(1, C.sizeof_estimate_state))
	if state == nil {
		return Estimates{}, fmt.Errorf("%w: out of memory", ErrLost)
	}
	defer C.free(unsafe.Pointer(state))
	defer C.trip_sampler_free_heap(&state.heap)
	runtime.LockOSThread()
	defer runtime.UnlockOSThread()

	slice := C.trip_sampler_ValuedRowSlice{data: unsafe.SliceData(converted), size: C.size_t(len(converted))}
	if C.trip_sampler_try_estimate(&state.heap, slice, &state.answer) != C.trip_sampler_RETURNED {
		return Estimates{}, lost()
	}
	if state.answer.kind == C.trip_sampler_EstimatesOrRefusedRowOrTooLarge_failed {
		return Estimates{}, estimateError((*C.trip_sampler_RefusedRowOrTooLarge)(unsafe.Pointer(&state.answer.anon0)))
	}
	return copyEstimates((*C.trip_sampler_Estimates)(unsafe.Pointer(&state.answer.anon0))), nil
}

func convertValuedRows(rows []ValuedRow, names *pinnedNames) []C.trip_sampler_ValuedRow {
	converted := make([]C.trip_sampler_ValuedRow, len(rows))
	for i, row := range rows {
		converted[i] = C.trip_sampler_ValuedRow{
			id: C.int64_t(row.ID), market: names.add(row.Market), fare: C.int64_t(row.Fare), weight: C.int64_t(row.Weight),
			group: names.add(row.Group), value: C.int64_t(row.Value),
		}
	}
	return converted
}

func estimateError(failure *C.trip_sampler_RefusedRowOrTooLarge) error {
	if failure.kind == C.trip_sampler_RefusedRowOrTooLarge_TooLarge {
		return ErrTooLarge
	}
	refused := (*C.trip_sampler_RefusedRow)(unsafe.Pointer(&failure.anon0))
	return &RowError{int(refused.index), refusalErrors[refused.reason]}
}

// Like copyRows, copyEstimates never reads the pointer of an empty list.
func copyEstimates(answer *C.trip_sampler_Estimates) Estimates {
	groups := make([]GroupLine, answer.groups.size)
	for i := range groups {
		group := &unsafe.Slice(answer.groups.data, answer.groups.size)[i]
		groups[i] = GroupLine{copyText(&group.name), copyLine(&group.line)}
	}
	return Estimates{groups, copyLine(&answer.whole)}
}

func copyLine(line *C.trip_sampler_Line) Line {
	return Line{
		PaidRows: int(line.paid_rows),
		FreeRows: int(line.free_rows),
		Estimate: int64(line.estimate),
		Margin:   int64(line.margin),
		Rough:    bool(line.is_rough),
	}
}
