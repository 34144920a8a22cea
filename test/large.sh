#!/bin/sh
# Runs the built program, $PROGRAM, on a roster larger than any real department's.
set -eu
. "$(dirname "$0")/helpers.sh"

write_roster 20000
run_kelly > calendar

# Everyone has a page, with 8 shifts and 192 hours in each of 14 periods.
test "$(grep -c '^Member .*, kelly group' calendar)" = 20000
test "$(grep -c '^P[0-9]* .* 8  *192 ' calendar)" = 280000

# 20,000 members in 27 groups leave 740 or 741 off on every shift.
test "$(grep '^Off on kelly' calendar | grep -o '[0-9][0-9]*' | sort -u | tr '\n' ' ')" = "740 741 "
