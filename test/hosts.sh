#!/bin/sh
# Builds the library for Go, and runs the Go tests and README.md's example. It needs go and a C
# compiler.
set -eu

stet build --lib c fieldtrip.stet -o hosts/go/fieldtrip/lib

cd hosts/go
go vet ./...
go test -count=1 ./...

# The example runs as it's shown, in a module of its own.
library=$PWD
example=$(mktemp -d)
trap 'rm -rf "$example"' EXIT
sed -n '/^```go$/,/^```$/p' ../../README.md | sed '/^```/d' > "$example/main.go"
cd "$example"
go mod init school.example/office
go mod edit -require school.example/fieldtrips@v0.0.0 -replace "school.example/fieldtrips=$library"
test "$(go run .)" = "beach [ada] false 1"
