#!/bin/sh
# Runs the README's examples with the built program, $PROGRAM, in an empty folder.
set -eu
examples=$(dirname "$0")/../examples

"$PROGRAM" "$examples/small-world.json" "$examples/small-camp.json" --for 2h > out
diff "$examples/two-hours.txt" out
"$PROGRAM" "$examples/norrland.json" "$examples/camp.json" --for 9h > out
diff "$examples/nine-hours.txt" out
"$PROGRAM" "$examples/seasons.json" "$examples/camp.json" --for 30h > out
diff "$examples/thirty-hours.txt" out

# One absence of 9 hours saves the same bytes as 100 that add up to it.
"$PROGRAM" "$examples/norrland.json" "$examples/camp.json" --for 9h --save whole.json > out
cp "$examples/camp.json" split.json
for _ in $(seq 100); do
  "$PROGRAM" "$examples/norrland.json" split.json --for 5m24s --save split.json > out
done
cmp whole.json split.json

if [ -w /dev/full ]; then
  code=0
  "$PROGRAM" "$examples/norrland.json" split.json --for 1h --save split.json > /dev/full 2> err || code=$?
  [ "$code" = 3 ]
  grep -q 'the camp was saved, but the output is incomplete' err
fi
