#!/bin/sh
# Runs the built program at full size, and checks its summary.
set -e
. "$(dirname "$0")/helpers.sh"

# With the usual split and crash, the estimates that are far off are the ones that name a node.
for seed in 1 2 3; do
  "$PROGRAM" --seed $seed --every 5s > out
  check "$(summary 'that name nobody' 1) > 100 && $(summary 'that name nobody' 3) < 15"
  check "$(summary 'that name a node' 3) > 40"
  check "$(largest_packet) == 1200"
done

# Getting every packet twice inflates nothing.
"$PROGRAM" --calm --loss 0 --repeats 100 > out
check "$(summary 'that name a node' 1) == 0 && $(summary 'that name nobody' 3) < 10"

# If nothing gets through, no estimate claims to be complete.
"$PROGRAM" --calm --loss 100 > out
check "$(summary 'that name nobody' 1) == 0"

# A slow or lossy network makes the news late, but it still gets around. A node that heard nothing
# would be 93% off.
"$PROGRAM" --calm --nodes 16 --window 1m --loss 0 --delay 500ms > out
check "$(summary 'that name a node' 2) < 30"
"$PROGRAM" --calm --nodes 16 --window 1m --loss 50 > out
check "$(summary 'that name a node' 2) < 45"

# A lower interval helps the news to keep up, even when it's far below a round trip.
"$PROGRAM" --calm --nodes 32 --interval 10ms --duration 40s --every 10s --window 20s > out
check "$(summary 'that name a node' 1) == 0"

# The most nodes, whose news doesn't all fit in an ask.
"$PROGRAM" --calm --nodes 256 --precision 4 --budget 600 --duration 40s --every 40s --window 40s \
  --grace 4s --interval 50ms --delay 10ms > out
check "$(summary 'that name nobody' 1) == 256 && $(largest_packet) == 600"

# Light traffic fits the smallest budget, even if the news of every node doesn't fit in an ask.
"$PROGRAM" --calm --nodes 12 --budget 64 --rate 5 --window 1m > out
check "$(summary 'that name nobody' 1) > 60"

# The largest sketch.
"$PROGRAM" --calm --precision 16 --budget 60000 --duration 30s --window 30s --rate 10000 > out
check "$(summary 'that name nobody' 1) == 5 && $(summary 'that name nobody' 3) < 3"

# Nearly all of the most nodes retire. Once the window has slid past that, the smallest budget is
# enough for the rest, and nobody is named.
"$PROGRAM" --calm --nodes 256 --retire "$(seq -s, 3 255)@20s" --budget 64 --rate 5 --window 1m \
  --duration 5m --every 5m > out
check "$(summary 'that name nobody' 1) == 3 && $(grep -c ' retired$' out) == 253"

# Many nodes retire with their packets on the way, and then one of the rest crashes. The other four
# still have each other's news, so their counts are close.
"$PROGRAM" --nodes 100 --delay 5s --interval 5ms --retire "$(seq -s, 5 99)@25s" --crash 4@40s..2h \
  --window 1m --duration 5m --every 5m > out
check "$(summary 'that name a node' 1) == 4 && $(summary 'that name a node' 3) < 20"

# All but one of the most nodes retire with their packets on the way.
"$PROGRAM" --calm --nodes 256 --delay 1s --interval 1ms --retire "$(seq -s, 1 255)@1s" \
  --duration 2s --window 2s > out
check "$(grep -c '^  *node 0  *[0-9]' out) == 1 && $(grep -c ' retired$' out) == 255"
