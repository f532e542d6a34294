#!/bin/sh
# Checks the memory that building takes in an optimized program, as users ship. A .stet script
# would get a development build, which takes more.
set -eu

stet build test/callers/memory.stet -o tmp/memory
tmp/memory
