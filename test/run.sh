#!/bin/sh
# Runs the README's examples with the built program, $PROGRAM, in an empty folder.
set -eu
examples=$(dirname "$0")/../examples

"$PROGRAM" "$examples/norrland.json" "$examples/camp.json" --for 9h > out
diff "$examples/nine-hours.txt" out
