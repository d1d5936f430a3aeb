# What the scripts share. Each writes the program's output to a file named out. This file has no #!
# line, so it isn't run as a test.

fail() { echo "failed: $1"; exit 1; }

# Takes a condition in awk, and shows the end of the output if it's false.
check() { awk "BEGIN { exit !($1) }" || { tail -40 out; fail "$1"; }; }

# Prints a column of the summary's row with this title: 1 is the count, 2 the mean error and 3 the
# worst error.
summary() { sed -n "s/^  $1  *//p" out | tr -d ',%' | awk "{ print \$$2 }"; }

largest_packet() { sed -n 's/.*the largest had \(.*\)\./\1/p' out | tr -d ,; }
