#!/bin/sh
set -e

# Builds the library, and runs the Go tests against it.
stet build trip_sampler.stet --lib c -o go/sampler/lib
cd go
go vet ./...
go test -race -count=1 ./...
