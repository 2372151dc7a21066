#!/bin/sh
# Runs test/large.py at its full size, which can take minutes. Run `stet build` first.
set -eu
top=$(cd "$(dirname "$0")/.." && pwd)
scratch=$(mktemp -d)
trap 'rm -r "$scratch"' EXIT
cd "$scratch"
PROGRAM="$top/tmp/main" python3 "$top/test/large.py" 20000
