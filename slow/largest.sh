#!/bin/sh
# Runs test/run.stet at the full size of the quotas, which takes over a minute.
set -eu
cd "$(dirname "$0")/.."
work=$(mktemp -d)
trap 'rm -rf "$work"' EXIT
stet build
stet build test/run.stet -o "$work/run"

export PROGRAM="$PWD/tmp/main" PORT="${PORT:-8471}" TENTHS=10
export URL="http://127.0.0.1:$PORT"
cd "$work"
./run 2> log || { tail log; exit 1; }
echo passed
