#!/bin/sh
# Checks that a combined reach takes at most twice the time of a run without one.
set -e
. "$(dirname "$0")/helpers.sh"

# Replays views.csv into out with a report each second, and prints the processor time that it took.
seconds() {
  ("$PROGRAM" --log views.csv --calm --every 1s --csv "$@" > out && times) \
    | awk -F '[ms ]' 'NR == 2 { print 60 * ($1 + $4) + $2 + $5; ran = 1 } END { exit !ran }'
}

# Takes a window, and then the --reach options.
compare() {
  without=$(seconds --window "$1")
  with=$(seconds --window "$@")
  awk "BEGIN { exit !($with <= 2 * $without) }" || fail "$* took ${with}s, against ${without}s"
}

# README.md's example. No viewer comes twice, so the exact count is the number of views so far.
awk 'BEGIN { for (i = 0; i < 1000000; i++)
  print int(i * 3.6) "," i % 5 "," (i % 2 ? "shoes" : "hats") "," i }' > views.csv
compare 1h --reach shoes+hats
right=$(awk -F, '$4 == "exact" && $5 == int(($1 * 10 + 35) / 36)' out | wc -l)
[ "$right" -eq 3600 ] || fail "only $right exact counts are right"

# It doesn't depend on how far the campaigns share their viewers, on a window that never slides or on
# there being one combination. Every tenth view is by one viewer, who's seldom in shoes or hats.
for audience in 1000 150000 1000000000; do
  awk -v audience=$audience 'BEGIN { srand(1); split("shoes hats bags", names)
    for (i = 0; i < 500000; i++) {
      if (i % 10) print 3 * i "," i % 5 "," names[int(1 + 3 * rand())] "," int(audience * rand())
      else print 3 * i ",0," (i % 10000 ? "bags" : "hats") ",0"
    } }' > views.csv
  compare 20m --reach shoes+hats --reach hats+bags --reach bags+hats+shoes
done
