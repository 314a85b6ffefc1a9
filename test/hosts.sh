#!/bin/sh
set -e

# Builds the library, and runs the Go tests against it.
stet build trip_sampler.stet --lib c -o go/sampler/lib
cd go
go vet ./...
go test -race -count=1 -skip AtScale ./...

# These share nothing between goroutines, and the race detector would make them far slower.
go test -count=1 -run AtScale ./...

# A large month, through the built job. The summary's last two columns are each market's true total
# and its sum of weights.
work=$(mktemp -d)
trap 'rm -r "$work"' EXIT
go build -o "$work/monthly" ./monthly
"$work/monthly" -trips 20000000 -size 10000 > "$work/table" 2> "$work/summary"
test "$(wc -l < "$work/table")" -eq 10001
test "$(cut -d, -f1 "$work/table" | sort -u | wc -l)" -eq 10001
test "$(grep -c '\([$][0-9.]*\)  *\1$' "$work/summary")" -eq 6

# With no amount, the table is the one that the job wrote before it had -keep.
"$work/monthly" > "$work/table" 2> "$work/summary"
test "$(cksum < "$work/table")" = "3638150348 31720"
grep -qF 'The sample estimates $9124594.15,' "$work/summary"
"$work/monthly" -keep 0 2> /dev/null | cmp - "$work/table"

# This prints the number of dear rows, how many of them weigh their fare, and their total weight.
"$work/monthly" -keep 15000 > "$work/table" 2> "$work/summary"
dear=$(awk -F, 'NR > 1 && $3 >= 15000 { rows++; exact += $3 == $4; cents += $4 } END { print rows, exact, cents }' "$work/table")
test "$dear" = "135 135 48845455"

# With this amount, the dear trips don't all fit.
"$work/monthly" -keep 11500 > /dev/null 2> "$work/summary"
test "$(grep -c ' (rough) ' "$work/summary")" -eq 6
tail -n 2 "$work/summary" > "$work/ending"
diff - "$work/ending" <<'END'
Fares over $30 came to $8932193.87. The sample estimates $14658813.17, with a margin of $27466093.60 (rough).
Only 930 of the 968 fares of $115.00 or more could be kept outright. Raise -keep or -size.
END

# Some of these workers get no trips.
"$work/monthly" -trips 5 -workers 8 > "$work/table" 2> /dev/null
diff - "$work/table" <<'END'
id,market,fare_cents,weight_cents
0,Grand Harbor,2212,2212
4,Grand Harbor,1777,1777
2,Grand Harbor,1048,1048
1,Eastgate,3428,3428
3,Millbrook,630,630
END

# Takes the reason that the job should give, and then the job's options.
expect_refusal() {
  reason=$1
  shift
  status=0
  "$work/monthly" "$@" > "$work/table" 2> "$work/summary" || status=$?
  test "$status" -eq 1
  test ! -s "$work/table"
  echo "monthly: $reason" | diff - "$work/summary"
}

expect_refusal "-trips must be at least 0, and -workers at least 1" -workers 0
expect_refusal "-trips must be at least 0, and -workers at least 1" -trips -1
expect_refusal "the amount to keep fares from is negative" -keep -1
expect_refusal "trip 900192: the sample has no room to guarantee places to another market" -size 100 -workers 1

# The README's example runs as shown.
readme_block() { sed -n "/^\`\`\`$1\$/,/^\`\`\`\$/p" ../README.md | sed '1d;$d'; }
readme_block go > "$work/example.go"
go run "$work/example.go" > "$work/printed"
readme_block text | diff - "$work/printed"
