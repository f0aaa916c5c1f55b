#!/bin/sh
# Runs test/big_show.py with 10,000 buyers and 6,000 pitches, which takes about two minutes.
set -e
project=$(cd "$(dirname "$0")/.." && pwd)
(cd "$project" && stet build)
folder=$(mktemp -d)
trap 'rm -rf "$folder"' EXIT
cd "$folder"
BUYERS=10000 EXHIBITORS=2000 PORT=${PORT:-8090} PROGRAM="$project/tmp/main" "$project/test/big_show.py"
