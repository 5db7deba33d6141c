#!/bin/sh
# Builds the library for Go, and runs the Go tests and README.md's example. It runs in the package's
# folder.
set -e

stet build duelist.stet --lib c -o go/lib
cd go
go vet ./...
GOEXPERIMENT=cgocheck2 go test -race -count=1 ./...

# README.md's example has to build from its vendored copy, once the original is gone.
scratch=$(mktemp -d)
trap 'rm -rf "$scratch"' EXIT
cp -R . "$scratch/original"
mkdir "$scratch/host"
sed -n '/^```go$/,/^```$/{/^```/!p;}' ../README.md > "$scratch/host/main.go"
cd "$scratch/host"
printf 'module host\n\ngo 1.24\n\nrequire duelist v0.0.0\n\nreplace duelist => ../original\n' > go.mod
go mod vendor
rm -rf ../original
printed=$(go run -mod=vendor .)
test "$printed" = "0 2027-02-19" || { echo "README.md's example printed: $printed"; exit 1; }
