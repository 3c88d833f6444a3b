#!/bin/sh
# Runs the scripts in this folder, which take too long for `stet test`. Run it from the project's
# top, after `stet build`.
set -e
export PROGRAM="$PWD/tmp/main" PORT="${PORT:-8099}"
export URL="http://127.0.0.1:$PORT"
for script in slow/*.stet; do
  folder=$(mktemp -d)
  stet build "$script" --dev -o "$folder/script" > /dev/null
  (cd "$folder" && ./script 2> log) || { tail "$folder/log"; echo "$script failed"; exit 1; }
  rm -r "$folder"
  echo "$script passed"
done
