#!/bin/sh
# Audits a district of 2,000 schools at the usual effort, which takes about 3 minutes. Run
# `stet build` first.
set -eu

project=$(cd "$(dirname "$0")/.." && pwd)
folder=$(mktemp -d)
trap 'rm -r "$folder"' EXIT
cd "$folder"
PROGRAM=$project/tmp/main "$project/test/audit.py" 2000
