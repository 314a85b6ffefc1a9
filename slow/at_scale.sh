#!/bin/sh
set -e

# Runs the Go tests of long feeds with more seeds and trips than test/hosts.sh has time for.
stet build trip_sampler.stet --lib c -o go/sampler/lib
cd go
go test -count=1 -run AtScale ./sampler -seeds 1000 -trips 1000000
