#!/bin/sh
# Runs the scripts that take too long for every test run or need two builds, or those that are named,
# each on a new database. Run it from the project's top, after `stet build`.
set -eu
[ $# -gt 0 ] || set -- slow/*.py
export PROGRAM="${PROGRAM:-$PWD/tmp/main}" PORT="${PORT:-8090}" PYTHONPATH="$PWD/test"
unset DATABASE_URL
folder=$(mktemp -d)
trap 'rm -r "$folder"' EXIT

for script in "$@"; do
  DATA="$folder/$(basename "$script")" kit/bin/with-database python3 "$script"
  echo "$script passed"
done
