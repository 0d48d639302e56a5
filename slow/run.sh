#!/bin/sh
# Runs the scripts that are too slow for the gate, or those that are named, as in
# `slow/run.sh crowded.py`. They time their requests, so they run one at a time.
set -e
cd "$(dirname "$0")/.."
project=$PWD
stet build
export PROGRAM="$project/tmp/main" PYTHONPATH="$project/test" PORT="${PORT:-18080}"

[ $# -gt 0 ] || set -- slow/*.py
for script in "$@"; do
  name=$(basename "$script")
  folder=$(mktemp -d)
  echo "$name, in $folder"
  (cd "$folder" && "$project/slow/$name")
  rm -r "$folder"  # A script that fails leaves its data and server.log there.
done
echo "slow: passed."
