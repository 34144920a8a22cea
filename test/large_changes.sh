#!/bin/sh
# Runs the built program, $PROGRAM, on more changes than any real department has.
set -eu
. "$(dirname "$0")/helpers.sh"

write_roster 5400

# A hire replaces each member, on one of 28 days in June. Then one more person joins or leaves on
# the first of every month until the year 9999. The latest changes come first.
awk 'BEGIN {
  print "date,name,change,platoon,kelly_group"
  for (year = 9999; year > 2028; year--) for (month = 12; month > 0; month--) {
    printf "%d-%02d-01,Visitor,%s\n", year, month, month % 2 ? "join,A,1" : "leave,,"
  }
  for (n = 0; n < 5400; n++) {
    date = sprintf("2027-06-%02d", n % 28 + 1)
    print date ",Hire " n ",join," substr("ABC", n % 3 + 1, 1) "," int(n / 3) % 9 + 1
    print date ",Member " n ",leave,,"
  }
}' > changes.csv
run_kelly --changes changes.csv > calendar

test "$(grep -c ', kelly group' calendar)" = 10800
test "$(grep -c '^2027-06-.. leave$' calendar)" = 5400
test "$(grep -c '^2027-06-.. join [ABC][1-9]$' calendar)" = 5400
test "$(grep '^Off on kelly' calendar | grep -o '[0-9][0-9]*' | sort -u)" = 200

# Each platoon has 1,800 members. No hire has a transition day, so all but 200 work every shift.
test "$(grep '^On duty' calendar | grep -o '[0-9][0-9]*' | sort -u)" = 1600

echo "The last of the changes is checked too."
echo "9999-11-30,Another,join,A,1" >> changes.csv
expect_refusal "the changes are at fault: on 9999-11-30, .* group 1 has 202" \
  --changes changes.csv
