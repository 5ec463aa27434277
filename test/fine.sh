#!/bin/sh
# Holds the search to driving every plan, on the finest grids and on any number of cores.
#
# The checksums pin what that can't see, such as the physics and the grid. If a report is meant to
# change, take its new checksum from the message here, which is that of driving every plan.
set -eu
project=$(cd "$(dirname "$0")/.." && pwd)
train=$project/samples/train.json
line=$project/samples/line.json

# It has to be optimized, since the largest grid takes 20 billion steps.
every_plan=$PWD/every_plan
(cd "$project" && stet build slow/every_plan.stet -o "$every_plan")

# Prints 500 km with 300 gradients, 40 tunnels and 40 limits, and as many stops as it's given.
hilly_line() {
  awk -v stops="$1" 'function next_below(n) { seed = seed * 16807 % 2147483647; return seed % n }
  function list(name, field, count, gap, low, steps, step,  i, size, from) {
    printf ", \"%s\": [", name
    for (i = 0; i < count; i++) {
      size = int(500000 / count)
      from = i * size + next_below(gap)
      printf "%s{\"from_m\": %d, \"to_m\": %d", i ? "," : "", from, from + size - gap
      printf ", \"%s\": %g}", field, low + step * next_below(steps)
    }
    printf "]"
  }
  BEGIN {
    seed = 1
    printf "{\"name\": \"hilly\", \"length_m\": 500000"
    list("limits", "kmh", 40, 9000, 80, 25, 10)
    list("gradients", "per_mille", 300, 1, -25, 101, 0.5)
    list("tunnels", "drag_factor", 40, 10000, 1.25, 4, 0.25)
    printf ", \"stops\": ["
    for (i = stops; i > 0; i--) {
      printf "{\"name\": \"%d\", \"at_m\": %d,", i, i * 500000 / (stops + 1) + next_below(9000)
      printf " \"dwell_s\": %d}%s", next_below(200), (i > 1 ? "," : "")
    }
    print "]}"
  }'
}

compare() {
  "$every_plan" "$@" > expected
  for cores in 1 3 16; do
    STET_CORES=$cores "$PROGRAM" "$@" > found
    if ! diff expected found; then
      echo "$*: on $cores cores, the report isn't that of driving every plan"
      exit 1
    fi
  done
}

check() {
  pinned=$1
  shift
  compare "$train" "$@"
  checksum=$(cksum < expected | cut -d ' ' -f 1)
  if [ "$checksum" != "$pinned" ]; then
    echo "$*: the checksum is $checksum, and not $pinned"
    exit 1
  fi
}

# Prints the sample train with some fields changed, as in `variant mass_t 900 motors 2`.
variant() {
  edits=
  while [ $# -gt 0 ]; do
    edits="$edits s/\"$1\": [0-9.]*/\"$1\": $2/;"
    shift 2
  done
  sed "$edits" "$train"
}

hilly_line 0 > hilly.json
check 3730934474 "$line" --speeds 1024 --points 1024 --time 47m
check 2630256410 "$line" --speeds 2048 --points 2048 --all
check 3086724565 hilly.json
check 3262607235 hilly.json --speeds 1024 --points 1024 --time 2h45m
check 1647028521 hilly.json --speeds 2048 --points 2048 --all

variant mass_t 900 length_m 750 regeneration_percent 0 auxiliary_kw 0 > heavy.json
variant mass_t 60 motors 2 n_per_kmh_squared 1.5 auxiliary_kw 5000 > blunt.json
variant n_per_kmh_squared 0.1 efficiency_percent 100 regeneration_percent 100 > sleek.json
for other in heavy.json blunt.json sleek.json; do
  compare "$other" "$line" --speeds 777 --points 500 --all
  compare "$other" hilly.json --speeds 2048 --points 150 --time 4h
done

# Many plans tie, since those that are still rolling down to their cruising speed are all the same.
compare "$train" "$project/samples/junction.json" --speeds 1024 --points 1024 --all
sed 's/"limits"/"start_kmh": 250, &/' hilly.json > at_speed.json
compare "$train" at_speed.json --speeds 1024 --points 1024

hilly_line 20 > stops.json
timeout 10 "$PROGRAM" "$train" stops.json --all > found
timeout 10 "$PROGRAM" heavy.json stops.json --all --time 24h > found
compare "$train" stops.json --all
compare sleek.json stops.json --speeds 300 --points 200 --time 6h

hilly_line 50 > stops.json
compare "$train" stops.json
