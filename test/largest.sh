#!/bin/sh
# Runs the built program, $PROGRAM, at the limits of its numbers, and on a very large camp.
set -eu

# Prints a rate that has every phrase, each with the amount $1.
rate() {
  for period in 'real minute' 'game hour'; do
    for hours in '' ' by day' ' by night'; do printf '%s per %s%s + ' "$1" "$period" "$hours"; done
  done
  printf '%s per night' "$1"
}

# write_world REAL GAME AMOUNT
write_world() {
  pace="{\"warm\": \"$(rate "$3%")\", \"cold\": \"$3% per game hour\"}"
  cat > world.json <<END
{"ratio": {"real": $1, "game": $2},
 "seasons": [{"name": "Dark", "days": 100000, "sunrise": "00:00", "sunset": "00:00"},
             {"name": "Light", "days": 100000, "sunrise": "00:00", "sunset": "24:00"}],
 "fires": {"fire": {"burns": "$(rate "$3")"}},
 "food": {"meat": {"thaws": $pace, "spoils": $pace}}}
END
}

# write_camp YEAR FUEL ITEMS. Each item is further on than the last, so no two change together.
write_camp() {
  items=$(seq "$3" | awk '{
    printf "%s{\"name\": \"cut %d\", \"kind\": \"meat\", \"state\": \"frozen\",", comma, $1
    printf " \"progress\": \"%d/1000\", \"near\": [\"hearth\"]}\n", $1
    comma = ","
  }')
  cat > camp.json <<END
{"left": {"real": "0000-01-01T00:00:00Z",
          "game": {"year": $1, "season": "Light", "day": 100000, "time": "23:59:59.999"}},
 "fires": [{"name": "hearth", "kind": "fire", "fuel": $2}],
 "items": [$items]}
END
}

# Stays away for all 10,000 real years, and checks how many items spoil and that the save loads.
expect_spoiled() {
  "$PROGRAM" world.json camp.json --until 9999-12-31T23:59:59.999Z --save end.json > out
  [ "$(grep -c ' spoils$' out)" = "$1" ] || { echo "expected $1 to spoil:"; head -n 20 out; exit 1; }
  "$PROGRAM" world.json end.json --for 0s --save again.json > out
  cmp end.json again.json
}

for ratio in '9999 10000' '10000 9999' '1 10000' '10000 1'; do
  write_world $ratio 1000000
  write_camp 4 1000000000 3
  expect_spoiled 3
  write_world $ratio 0.000001
  expect_spoiled 3
done

# One camp goes through each extreme ratio in turn, with nearly the most fuel, in the finest grains.
write_camp 4 1000000000 1000
for ratio in '9999 10000' '10000 9997' '1 10000' '10000 1' '1 1'; do
  write_world $ratio 0.000001
  "$PROGRAM" world.json camp.json --for 1h7ms --save camp.json > out
  grep -q '^hearth  *fire  *burning ' out
  [ "$(grep -c ' warm  *frozen, ' out)" = 1000 ]
done

write_world 1 72 0.000001
write_camp 1 150 1000
expect_spoiled 1000

# write_seasons REAL GAME AMOUNT SEASONS DAYS. The fire has another rate in each season. Meat thaws
# by day and freezes by night at AMOUNT, and never spoils.
write_seasons() {
  seasons=$(seq "$4" | awk -v days="$5" '{
    printf "%s{\"name\": \"%d\", \"days\": %d,", comma, $1, days
    printf " \"sunrise\": \"06:00\", \"sunset\": \"18:00\"}\n"
    comma = ","
  }')
  burns=$(seq 2 "$4" | awk '{ printf "%s\"%d\": \"0.%06d per night\"\n", comma, $1, $1; comma = "," }')
  cat > world.json <<END
{"ratio": {"real": $1, "game": $2},
 "seasons": [{"name": "Light", "days": 100000, "sunrise": "06:00", "sunset": "18:00"}, $seasons],
 "fires": {"fire": {"burns": {"usually": "$(rate "$3")", "in": {$burns}}}},
 "food": {"meat": {
   "thaws": {"warm": "0", "cold": {"usually": "$3% per real minute by day", "in": {"1": "0"}}},
   "spoils": {"warm": "0", "cold": "0"},
   "freezes": {"usually": "$3% per night + $3% per game hour by night", "in": {"1": "0"}}}}}
END
}

# expect_refused ABSENCE...
expect_refused() {
  code=0
  "$PROGRAM" world.json camp.json "$@" --save refused.json > out 2> err || code=$?
  [ "$code" = 2 ]
  grep -q '10,000' err
  [ ! -s out ]
  [ ! -e refused.json ]
}

# The longest year, at the largest rates. With no fire, the meat freezes every night.
for ratio in '9999 10000' '10000 9999' '1 10000'; do
  write_seasons $ratio 1000000 39 100000
  write_camp 1 0 3
  expect_refused --until 9999-12-31T23:59:59.999Z
done

# 2,000 seasons: 10,000 real years in which nothing happens, and then a large camp that's refused.
write_seasons 1 10000 0.000001 2000 1
write_camp 1 1000000000 3
"$PROGRAM" world.json camp.json --until 9999-12-31T23:59:59.999Z > out
grep -q '^hearth  *fire  *burning ' out
write_seasons 1 24 100 2000 1
write_camp 1 0 5000
expect_refused --for 100000d

# At the largest rates, a fire that burns by season keeps its totals in range for 10,000 years.
write_seasons 9999 10000 1000000 2 1
write_camp 1 1000000000 0
"$PROGRAM" world.json camp.json --until 9999-12-31T23:59:59.999Z > out
grep -q 'hearth burns out$' out

# write_embers REAL GAME. The fire has the longest embers, and burns 1 of fuel within a millisecond.
write_embers() {
  write_world "$1" "$2" 0.000001
  sed "s/\"burns\": \"[^\"]*\"/\"burns\": \"$(rate 1000000)\", \"embers\": 10000/" world.json > out
  mv out world.json
}

# The longest embers keep 1,000 items warm through each extreme ratio in turn, and then die.
write_camp 4 1 1000
for ratio in '10000 1' '9999 10000' '10000 9997' '1 10000' '1 1'; do
  write_embers $ratio
  "$PROGRAM" world.json camp.json --for 7ms --save camp.json > out
  grep -q '^hearth  *fire  *embers  *0$' out
  [ "$(grep -c ' warm  *frozen, ' out)" = 1000 ]
done
"$PROGRAM" world.json camp.json --for 7d > out
grep -q 'hearth burns out$' out
[ "$(grep -c ' goes cold$' out)" = 1000 ]

# A fire with less than a ten-millionth left waits through nearly the longest year for the season in
# which it burns, and dies at that season's first sunrise. 1,000 items thaw beside it meanwhile.
for ratio in '1 10000' '4999 10000'; do
  write_seasons $ratio 0 39 100000
  sed 's/0\.0000[0-9]* per night/0/; s/"39": "0"/"39": "0.000001 per night"/
       s/"thaws": {"warm": "0"/"thaws": {"warm": "0.0001% per night"/
       s/"06:00"/"00:10"/g' world.json > out
  mv out world.json
  write_camp 1 '"9/100000000"' 1000
  "$PROGRAM" world.json camp.json --until 9999-12-31T23:59:59.999Z > out
  grep -q 'year 1, 39 1, 00:10:00  *day  *hearth burns out$' out
  [ "$(grep -c ' thaws$' out)" = 1000 ]
done
