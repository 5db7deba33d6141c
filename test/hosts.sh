#!/bin/sh
# Builds the library for Go, and runs the Go tests. It runs in the package's folder.
set -e

stet build duelist.stet --lib c -o go/lib
cd go
go vet ./...
GOEXPERIMENT=cgocheck2 go test -race -count=1 ./...
