#!/bin/sh
# Checks README.md's worked example of what more campaigns cost.
set -e

# Replays this many campaigns at this budget, and expects this share of the estimates to name a node.
check() {
  awk -v n="$1" 'BEGIN { for (i = 0; i < 18000 * n; i++)
    print int(i * 10 / n) "," i % 5 ",c" i % n "," i }' > views.csv
  "$PROGRAM" --log views.csv --calm --budget "$2" > out
  late=$(sed -n 's/^  that name a node  *//p' out | tr -d , | awk '{ print $1 }')
  largest=$(sed -n 's/.*the largest had \(.*\)\./\1/p' out | tr -d ,)

  # However many campaigns there are, they take no more packets than one does.
  [ $((100 * late / (60 * $1))) -eq "$3" ] && [ "$largest" -le "$2" ] \
    && grep -q ' 17,461 packets' out || { echo "failed: $*"; tail -7 out; exit 1; }
}

check 1 1200 0
check 4 1200 0
check 16 1200 56
check 16 2400 0
check 64 1200 100
check 64 9600 0
