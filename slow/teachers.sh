#!/bin/sh
# Audits four districts of 1,000 schools that name teachers, at the usual effort. That takes about
# 20 minutes. Run `stet build` first.
set -eu

project=$(cd "$(dirname "$0")/.." && pwd)
folder=$(mktemp -d)
trap 'rm -r "$folder"' EXIT
cd "$folder"
export PROGRAM="$project/tmp/main"
"$project/test/teachers.py" 1000
