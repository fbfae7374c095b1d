#!/bin/sh
# Builds the library for C, and runs the Go package's tests against it.
set -e

stet build --lib c headlines.stet -o go/lib
cd go
go vet ./...
go test -count=1 -run NationalTraffic .
go test -count=1 -skip NationalTraffic -race ./...
