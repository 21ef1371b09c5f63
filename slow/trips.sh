#!/bin/sh
# Audits a district of 1,000 schools with trip charges, and checks that it takes under three times
# as long as without them. That takes 5 to 10 minutes. Run `stet build` first.
set -eu

project=$(cd "$(dirname "$0")/.." && pwd)
folder=$(mktemp -d)
trap 'rm -r "$folder"' EXIT
cd "$folder"
export PROGRAM="$project/tmp/main"
"$project/test/trips.py" 1000 --effort 0
"$project/test/trips.py" 1000
