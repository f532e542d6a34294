#!/bin/sh
# A program that builds a weighted table with a default can be released.
exec sh test/callers/release.sh < test/callers/weighted_default.stet
