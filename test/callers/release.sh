#!/bin/sh
# Releases the program on standard input as a user would, in a new project that has added the
# package, and runs it.
#
# A user's release proves many of the package's claims again, and may miss a proof that's found in
# the package's own project. It uses no cache here, since that could hide such a miss.
set -eu

package=$PWD
folder=$(mktemp -d)
trap 'rm -rf "$folder"' EXIT

cd "$folder"

# In this project the package is imported as `keyless`, with no scope.
sed 's|^import keyless|import local/keyless|' > main.stet
stet new caller tool empty > /dev/null
mv main.stet caller/src/
cd caller
stet add "$package" local/keyless >&2
stet release --fresh >&2
out/main
