#!/bin/sh
# Builds the library for Go, and runs the Go tests. It runs in the package's folder.
set -e

stet build funnel.stet --lib c -o hosts/go/lib
cd hosts/go
go vet ./...
go test -race -count=1 ./...

# The race detector would make this size slow.
go test -count=1 -v -run Large . -size 200000
