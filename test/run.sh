#!/bin/sh
# Runs the built program, $PROGRAM, so that the real vector instructions are used. It panics if
# they ever disagree with the plain version about a chosen plan.
set -eu
samples=$(dirname "$0")/../samples
train=$samples/train.json

"$PROGRAM" "$train" "$samples/line.json" > out
diff "$samples/report.txt" out

for minutes in 44 46 48 50 55 60 70 80 120; do
  "$PROGRAM" "$train" "$samples/line.json" --time "${minutes}m" > out
  grep -q "<- best" out
done

# Prints a line of the greatest length, with a hill, a tunnel and a limit every 10 km.
longest_line() {
  awk 'function list(name, field, low, high,  at) {
    printf ", \"%s\": [", name
    for (at = 0; at < 10000000; at += 10000) {
      printf "%s{\"from_m\": %d, \"to_m\": %d, \"%s\": %s}", at ? "," : "", at + 1003, at + 4007,
        field, at % 20000 ? low : high
    }
    printf "]"
  }
  BEGIN {
    printf "{\"name\": \"longest\", \"length_m\": 10000000"
    list("limits", "kmh", 230, 300)
    list("gradients", "per_mille", -12, 12)
    list("tunnels", "drag_factor", 1.2, 1.8)
    print "}"
  }'
}

longest_line > longest.json
"$PROGRAM" "$train" longest.json --speeds 2048 --points 2048 > out
grep -q "Tested [0-9],[0-9]*,[0-9]* plans" out
grep -q "With one motor out" out

"$PROGRAM" "$train" "$samples/stops.json" --speeds 6 --points 6 > out
diff "$(dirname "$0")/reports/valley.txt" out

"$PROGRAM" "$train" "$samples/junction.json" --speeds 6 --points 6 > out
diff "$(dirname "$0")/reports/junction_to_highfield.txt" out

stops=$(seq -s , -f '{"name": "", "at_m": %.0f, "dwell_s": 3600}' 196001 196001 9800050)
sed "s/}\$/, \"stops\": [$stops]}/" longest.json > stops.json
"$PROGRAM" "$train" stops.json --all > out
grep -q "^In all: " out
