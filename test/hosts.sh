#!/bin/sh
# Builds the library for C, and runs the Go package's tests against it.
set -e

stet build --lib c headlines.stet -o go/lib
cd go
go vet ./...
go test -race -count=1 ./...
