#!/bin/sh
# Builds the library, and runs the Go tests against it. It runs in the package's folder.
set -e

stet build beds.stet --lib c -o hosts/go/beds/lib
cd hosts/go
go vet ./...
go test -count=1 ./...
