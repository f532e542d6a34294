#!/bin/sh
# README.md's first example can be released, and prints what README.md says.
set -eu

example=$(awk '/^```/ { if (fences++) exit; next } fences' README.md)
printed=$(printf '%s\n' "$example" | sh test/callers/release.sh)
echo "$printed"
test "$printed" = "otter: 2
teapot: unknown"
