#!/bin/sh
# Runs the built program, $PROGRAM, on a roster larger than any real department's.
set -eu

awk 'BEGIN {
  print "name,platoon,kelly_group"
  for (n = 0; n < 20000; n++) print "Member " n "," substr("ABC", n % 3 + 1, 1) "," int(n / 3) % 9 + 1
}' > roster.csv
"$PROGRAM" roster.csv --first-shift 2027-01-01 > calendar

# Everyone has a page, with 8 shifts and 192 hours in each of 14 periods.
test "$(grep -c '^Member .*, kelly group' calendar)" = 20000
test "$(grep -c '^P[0-9]* .* 8  *192 ' calendar)" = 280000

# 20,000 members in 27 groups leave 740 or 741 off on every shift.
test "$(grep '^Off on kelly' calendar | grep -o '[0-9][0-9]*' | sort -u | tr '\n' ' ')" = "740 741 "
