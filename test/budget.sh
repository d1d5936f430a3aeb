#!/bin/sh
# Checks README.md's worked example of what more campaigns cost.
set -e
. "$(dirname "$0")/helpers.sh"

# Replays this many campaigns at this budget, and expects this percentage of the estimates to name a
# node. Each campaign has 60 estimates.
replay() {
  awk -v n="$1" 'BEGIN { for (i = 0; i < 18000 * n; i++)
    print int(i * 10 / n) "," i % 5 ",c" i % n "," i }' > views.csv
  "$PROGRAM" --log views.csv --calm --budget "$2" > out
  check "int(100 * $(summary 'that name a node' 1) / (60 * $1)) == $3"
  check "$(largest_packet) <= $2"

  # However many campaigns there are, they take no more packets than one does.
  grep -q ' 17,461 packets' out || fail "$1 campaigns took another number of packets"
}

replay 1 1200 0
replay 4 1200 0
replay 16 1200 56
replay 16 2400 0
replay 64 1200 100
replay 64 9600 0
