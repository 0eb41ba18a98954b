#!/bin/sh
# Runs two national networks of 11 million positions through the server that PROGRAM names: one
# with long records, and one with as many stations as are allowed. Each takes about four minutes.
# The argument is how many marked earthquakes reach every station, and is 0 if it's left out.
set -e
script="$(cd "$(dirname "$0")/.." && pwd)/test/network.py"
export PROGRAM="$(realpath "$PROGRAM")" PORT="${PORT:-18080}"
folder="$(mktemp -d)"
trap 'rm -rf "$folder"' EXIT
cd "$folder"
DATA=long "$script" 1000 30 "${1:-0}"
DATA=wide "$script" 5000 6 "${1:-0}"
