#!/bin/sh
# Runs test/big_show.py with 10,000 buyers and 6,000 pitches, which takes about two minutes.
# Only a show this large has a round that outlasts the store's patience, or that a kill can't miss.
set -e
project=$(cd "$(dirname "$0")/.." && pwd)
(cd "$project" && stet build)
folder=$(mktemp -d)
trap 'rm -rf "$folder"' EXIT
cd "$folder"
BUYERS=10000 EXHIBITORS=2000 KILL_AFTER=1 PORT=${PORT:-8090} PROGRAM="$project/tmp/main" \
  "$project/test/big_show.py"
