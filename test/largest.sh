#!/bin/sh
# Runs the built program, $PROGRAM, at the limits of its numbers, and on a very large camp.
set -eu

# Prints a rate that has every phrase, each with the amount $1.
rate() {
  for period in 'real minute' 'game hour'; do
    for hours in '' ' by day' ' by night'; do printf '%s per %s%s + ' "$1" "$period" "$hours"; done
  done
  printf '%s per night' "$1"
}

# write_world REAL GAME AMOUNT
write_world() {
  pace="{\"warm\": \"$(rate "$3%")\", \"cold\": \"$3% per game hour\"}"
  cat > world.json <<END
{"ratio": {"real": $1, "game": $2},
 "seasons": [{"name": "Dark", "days": 100000, "sunrise": "00:00", "sunset": "00:00"},
             {"name": "Light", "days": 100000, "sunrise": "00:00", "sunset": "24:00"}],
 "fires": {"fire": {"burns": "$(rate "$3")"}},
 "food": {"meat": {"thaws": $pace, "spoils": $pace}}}
END
}

# write_camp YEAR FUEL ITEMS. Each item is further on than the last, so no two change together.
write_camp() {
  items=$(seq "$3" | awk '{
    printf "%s{\"name\": \"cut %d\", \"kind\": \"meat\", \"state\": \"frozen\",", comma, $1
    printf " \"progress\": \"%d/1000\", \"near\": [\"hearth\"]}\n", $1
    comma = ","
  }')
  cat > camp.json <<END
{"left": {"real": "0000-01-01T00:00:00Z",
          "game": {"year": $1, "season": "Light", "day": 100000, "time": "23:59:59.999"}},
 "fires": [{"name": "hearth", "kind": "fire", "fuel": $2}],
 "items": [$items]}
END
}

# Stays away for all 10,000 real years, and checks how many items spoil and that the save loads.
expect_spoiled() {
  "$PROGRAM" world.json camp.json --until 9999-12-31T23:59:59.999Z --save end.json > out
  [ "$(grep -c ' spoils$' out)" = "$1" ] || { echo "expected $1 to spoil:"; head -n 20 out; exit 1; }
  "$PROGRAM" world.json end.json --for 0s --save again.json > out
  cmp end.json again.json
}

for ratio in '9999 10000' '10000 9999' '1 10000' '10000 1'; do
  write_world $ratio 1000000
  write_camp 4 1000000000 3
  expect_spoiled 3
  write_world $ratio 0.000001
  expect_spoiled 3
done

# One camp goes through each extreme ratio in turn, with nearly the most fuel, in the finest grains.
write_camp 4 1000000000 1000
for ratio in '9999 10000' '10000 9997' '1 10000' '10000 1' '1 1'; do
  write_world $ratio 0.000001
  "$PROGRAM" world.json camp.json --for 1h7ms --save camp.json > out
  grep -q '^hearth  *fire  *burning ' out
  [ "$(grep -c ' warm  *frozen, ' out)" = 1000 ]
done

write_world 1 72 0.000001
write_camp 1 150 1000
expect_spoiled 1000
