#!/bin/sh
# Runs each example in README.md with the built program, $PROGRAM, and compares it with the output
# that's shown below it.
set -eu
project=$(dirname "$0")/..

mkdir tmp
cp "$PROGRAM" tmp/pumpstage
cp -R "$project/examples" examples

awk '/^    tmp\/pumpstage / { example++; print > (example ".command") }
  /^```$/ { is_output = !is_output; next }
  is_output { print > (example ".shown") }' "$project/README.md"

for shown in *.shown; do
  sh "${shown%.shown}.command" | diff "$shown" -
done
