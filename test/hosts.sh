#!/bin/sh
# Builds the library and runs the Go tests. It works on a copy, to leave a release in go/lib alone.
set -e

work=$(mktemp -d)
trap 'rm -rf "$work"' EXIT
cp -R go/. "$work"
rm -rf "$work/lib"
stet build degree_audit.stet --lib c -o "$work/lib"

cd "$work"
go vet ./...
go test -race ./...
