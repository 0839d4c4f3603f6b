#!/bin/sh
# The barred words are built in. So this bars each piece of the first screen's example in a copy of
# the project, as README.md says to, and has run.stet play what that builds.
set -e
project=$(dirname "$0")/..
cp -R "$project/package.stet" "$project/saved" "$project/src" "$project/test" .

for word in RAT TAR ST START; do
  echo "barring $word"
  cp "$project/src/stock/barred.txt" src/stock/
  printf '\n%s\n' "$word" >> src/stock/barred.txt
  stet build
  rm -f .cryptic-progress
  PROGRAM=$PWD/tmp/main stet run test/run.stet -- --no-example
done
