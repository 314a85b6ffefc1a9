#!/bin/sh
set -e

# Builds the library, and runs the Go tests against it.
stet build trip_sampler.stet --lib c -o go/sampler/lib
cd go
go vet ./...
go test -race -count=1 -skip AtScale ./...

# These share nothing between goroutines, and the race detector would make them far slower.
go test -count=1 -run AtScale ./...

# A large month, through the built job. The summary's last two columns are each market's true total
# and its sum of weights.
work=$(mktemp -d)
trap 'rm -r "$work"' EXIT
go build -o "$work/monthly" ./monthly
"$work/monthly" -trips 20000000 -size 10000 > "$work/table" 2> "$work/summary"
test "$(wc -l < "$work/table")" -eq 10001
test "$(cut -d, -f1 "$work/table" | sort -u | wc -l)" -eq 10001
test "$(grep -c '\([$][0-9.]*\)  *\1$' "$work/summary")" -eq 6

# With no amount, the table is the one that the job wrote before it had -keep.
"$work/monthly" > "$work/table" 2> "$work/summary"
test "$(cksum < "$work/table")" = "3638150348 31720"
grep -qF 'The sample estimates $9124594.15,' "$work/summary"
"$work/monthly" -keep 0 2> /dev/null | cmp - "$work/table"

# This prints the number of dear rows, how many of them weigh their fare, and their total weight.
"$work/monthly" -keep 15000 > "$work/table" 2> "$work/summary"
dear=$(awk -F, 'NR > 1 && $3 >= 15000 { rows++; exact += $3 == $4; cents += $4 } END { print rows, exact, cents }' "$work/table")
test "$dear" = "135 135 48845455"
