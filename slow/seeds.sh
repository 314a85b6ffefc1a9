#!/bin/sh
set -e

# Runs the Go tests of long feeds on 1,000 seeds, where test/hosts.sh tries 100.
stet build trip_sampler.stet --lib c -o go/sampler/lib
cd go
go test -count=1 -run AtScale ./sampler -seeds 1000
