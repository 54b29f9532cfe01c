#!/bin/sh
# Runs the README's examples with the built program, $PROGRAM, in an empty folder.
set -eu
examples=$(dirname "$0")/../examples

"$PROGRAM" "$examples/norrland.json" "$examples/camp.json" --for 9h > out
diff "$examples/nine-hours.txt" out

# One absence of 9 hours saves the same bytes as 100 that add up to it.
"$PROGRAM" "$examples/norrland.json" "$examples/camp.json" --for 9h --save whole.json > out
cp "$examples/camp.json" split.json
for _ in $(seq 100); do
  "$PROGRAM" "$examples/norrland.json" split.json --for 5m24s --save split.json > out
done
cmp whole.json split.json
