#!/bin/sh
# A program can be released whichever of the package's calls it makes.
exec sh test/callers/release.sh < test/callers/every_call.stet
