#!/bin/sh
# Builds the library for Go, and runs the Go tests. It needs go and a C compiler.
set -eu

stet build --lib c fieldtrip.stet -o hosts/go/fieldtrip/lib

cd hosts/go
go vet ./...
go test -count=1 ./...
