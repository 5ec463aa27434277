#!/bin/sh
# Fine grids are too large for the plain version, so these are the checksums of the reports from
# the program as it was before it was tuned, when it drove every plan to the end.
set -eu
samples=$(dirname "$0")/../samples

# Prints 500 km with 300 gradients, 40 tunnels and 40 limits.
hilly_line() {
  awk 'function next_below(n) { seed = seed * 16807 % 2147483647; return seed % n }
  function list(name, field, count, gap, low, steps, step,  i, size, from) {
    printf ", \"%s\": [", name
    for (i = 0; i < count; i++) {
      size = int(500000 / count)
      from = i * size + next_below(gap)
      printf "%s{\"from_m\": %d, \"to_m\": %d", i ? "," : "", from, from + size - gap
      printf ", \"%s\": %g}", field, low + step * next_below(steps)
    }
    printf "]"
  }
  BEGIN {
    seed = 1
    printf "{\"name\": \"hilly\", \"length_m\": 500000"
    list("limits", "kmh", 40, 9000, 80, 25, 10)
    list("gradients", "per_mille", 300, 1, -25, 101, 0.5)
    list("tunnels", "drag_factor", 40, 10000, 1.25, 4, 0.25)
    print "}"
  }'
}

check() {
  expected=$1
  shift
  found=$("$PROGRAM" "$samples/train.json" "$@" | cksum | cut -d ' ' -f 1)
  if [ "$found" != "$expected" ]; then
    echo "$*: the checksum is $found, and not $expected"
    exit 1
  fi
}

hilly_line > hilly.json
check 1776677857 "$samples/line.json" --speeds 1024 --points 1024 --time 47m
check 2157928986 "$samples/line.json" --speeds 2048 --points 2048 --all
check 1932204915 hilly.json
check 1948892610 hilly.json --speeds 1024 --points 1024 --time 2h45m
check 2631121162 hilly.json --speeds 2048 --points 2048 --all
