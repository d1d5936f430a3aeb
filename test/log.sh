#!/bin/sh
# Replays a log of a million lines and 64 campaigns through the built program.
set -e
. "$(dirname "$0")/helpers.sh"

# An hour of views, in no order. The same viewers see many campaigns.
awk 'BEGIN {
  for (i = 0; i < 1000000; i++)
    printf "%d,%d,c%d,%d\n", i * 7919 % 3600000, i % 5, i % 1009 % 64, i * 31 % 50021
}' > views.csv

# This takes about ten seconds. It misses the limit if rounds don't skip the idle registers.
timeout 60 "$PROGRAM" --log views.csv > out || fail "the replay was slow, or didn't work"
grep -q '^1,000,000 views' out || fail "not every view was played"
[ "$(grep -c ', last 20s  *exact' out)" = $((64 * 120)) ] || fail "not every campaign was reported"

# The lines' order changes nothing, and a pipe will do for a file.
"$PROGRAM" --log views.csv --duration 3m > out
tac views.csv | "$PROGRAM" --log /dev/stdin --duration 3m | cmp - out || fail "the order mattered"

# Retiring nodes changes neither the total nor the exact and central counts.
counts() { awk '/ exact / { print $NF } / central / { print $2, $3 } / views, / { print $1 }' "$1"; }
"$PROGRAM" --log views.csv --duration 3m --retire 4,0@0s --retire 3@100s > retired
[ "$(counts retired)" = "$(counts out)" ] || fail "retiring nodes changed a count"

# The exact counts are those of the file, and every node is close and names nobody.
all=$(awk 'BEGIN { for (c = 0; c < 64; c++) printf "%sc%d", c ? "+" : "", c }')
"$PROGRAM" --log views.csv --duration 5m --every 5m --calm --window 1m --reach c1+c2 --reach "$all" --csv > out
for pair in "c1+c2 ^c[12]$" "$all ."; do
  label=${pair% *}
  exact=$(awk -F, -v names="${pair#* }" \
    '$1 >= 240000 && $1 < 300000 && $3 ~ names && !seen[$4]++ { n++ } END { print n }' views.csv)
  grep -qxF "300000,60000,$label,exact,$exact," out || fail "$label should be $exact"
  close=$(awk -F, -v label="$label" -v exact="$exact" \
    '$3 == label && $6 == "" && $5 > 0.9 * exact && $5 < 1.1 * exact' out | wc -l)
  [ "$close" -eq 7 ] || fail "an estimate of $label is off"
done
