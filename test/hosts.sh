#!/bin/sh
# Builds the library, and runs the Go tests against it. It runs in the package's folder.
set -e

stet build beds.stet --lib c -o hosts/go/beds/lib
cd hosts/go
go vet ./...

# Each timed test needs its process to itself, so the longest run beside the rest in another.
go test -count=1 -run '^TestAYear' ./planner &
years=$!
status=0
go test -count=1 -skip '^TestAYear' ./... || status=1
wait $years
exit $status
