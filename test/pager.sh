#!/bin/sh
# Runs the built program, $PROGRAM, on a real terminal with a real pager.
set -eu
. "$(dirname "$0")/helpers.sh"

if ! script --version > /dev/null 2>&1; then
  echo "needs util-linux's script, to make a terminal" > "$SKIP_FILE"
  exit 0
fi

# This calendar is far larger than a pipe holds, so quitting early interrupts the program.
write_roster 540

run_with_pager() {
  PAGER=$1 TERM=xterm script -qec '"$PROGRAM" roster.csv --first-shift 2027-01-01' /dev/null \
    < /dev/null > screen
}

echo "Without a terminal, there's no pager."
PAGER=false "$PROGRAM" roster.csv --first-shift 2027-01-01 > printed

echo "The pager gets the whole calendar, and the terminal gets none of it."
run_with_pager 'cat > paged'
cmp printed paged
test ! -s screen

echo "Quitting the pager early isn't an error."
run_with_pager 'head -n 1 > paged'
test "$(cat paged)" = "Platoon calendar, 2027-01-01 to 2028-01-13"
test ! -s screen

echo "A pager that fails is reported."
code=0
run_with_pager 'exit 7' || code=$?
test "$code" = 3
grep -q "kelly: couldn't show the calendar" screen
