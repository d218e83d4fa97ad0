#!/bin/sh
# Builds README.md's first example in another module, from a vendored copy of the Go package, and
# checks that it prints what README.md shows. It runs in the package's folder.
set -e

work=$(mktemp -d)
trap 'rm -rf "$work"' EXIT
mkdir -p "$work/library/beds" "$work/caller"

# hosts.sh may be building in hosts/go/beds/lib, so this has a build of its own.
cp hosts/go/go.mod "$work/library"
cp hosts/go/beds/*.* "$work/library/beds"
stet build beds.stet --lib c -o "$work/library/beds/lib"

example=$(awk '/^```go/ { inside = 1; next } inside && /^```/ { exit } inside' README.md)
shown=$(printf '%s\n' "$example" | sed '1,/^\/\/ Output:/d; s|^// ||')
test -n "$shown"

cd "$work/caller"
cat > go.mod <<END
module caller

go 1.22

require bedplanning v0.0.0

replace bedplanning => ../library
END
cat > main.go <<END
package main

import (
	"fmt"
	"log"

	"bedplanning/beds"
)

func main() {
$example
}
END

# With the original gone, the build fails if any file that it needs wasn't vendored.
go mod vendor
rm -r ../library
go build -mod=vendor -o caller
./caller > printed
printf '%s\n' "$shown" | diff - printed
