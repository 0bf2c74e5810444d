#!/bin/sh
# The README's times are for an optimized build, and large.stet is otherwise run without one.
set -eu

folder=$(mktemp -d)
trap 'rm -rf "$folder"' EXIT

stet build test/large.stet -o "$folder/large"
"$folder/large"
