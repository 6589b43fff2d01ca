#!/bin/sh
# Runs the scripts in this folder, which can each take over a minute, so the gate doesn't. With no
# arguments it runs them all, or else name some, as in `slow/run slow/carry_thin_grid.py`.
#
# It builds the server first, and gives each script an empty database and the helpers in test/.
set -eu
cd "$(dirname "$0")/.."
stet build
[ $# -gt 0 ] || set -- slow/*.py

scratch=$(mktemp -d)
trap 'rm -rf "$scratch"' EXIT
unset DATABASE_URL
export PROGRAM=tmp/main PORT="${PORT:-8123}" PYTHONPATH=test PYTHONDONTWRITEBYTECODE=1
export URL="http://127.0.0.1:$PORT"
for script in "$@"; do
  echo "$script"
  DATA="$scratch/$(basename "$script" .py)" kit/bin/with-database "$script"
done
echo "All passed."
