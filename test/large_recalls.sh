#!/bin/sh
# Runs the built program, $PROGRAM, on one member with 200,000 recalls in a row.
set -eu
. "$(dirname "$0")/helpers.sh"

printf 'name,platoon,kelly_group\nAnn Lee,A,1\n' > roster.csv

# At a spacing of 2, her kelly days are every sixth day. She's recalled on all of them that aren't a
# work period's last shift.
awk 'BEGIN {
  print "date,name,change,platoon,kelly_group"
  split("31 28 31 30 31 30 31 31 30 31 30 31", days)
  for (year = 2027; recalls < 200000; year++) for (month = 1; month <= 12; month++) {
    is_leap = month == 2 && year % 4 == 0 && (year % 100 != 0 || year % 400 == 0)
    for (day = 1; day <= days[month] + is_leap; day++) {
      if (shift % 6 == 0 && shift % 27 != 24 && recalls++ < 200000) {
        printf "%d-%02d-%02d,Ann Lee,recall,,\n", year, month, day
      }
      shift++
    }
  }
}' > changes.csv
run_kelly --spacing 2 --changes changes.csv > calendar

# Every other period ends with a kelly day, and the rest with a transition day.
test "$(grep -c ' recall$' calendar)" = 56
test "$(grep -c ' transition day$' calendar)" = 7
test "$(grep -c '^P.*  8    192' calendar)" = 14

echo "The last of the recalls is refused once another group is larger."
last=$(tail -n 1 changes.csv | cut -d , -f 1)
cp changes.csv uneven.csv
for group in A,2 B,1 B,2 C,1 C,2; do echo "$last,Hire ${group%,*}${group#*,},join,$group"; done >> uneven.csv
echo "$last,Another,join,C,2" >> uneven.csv
expect_refusal "on $last, .* recalls leave 0 off, but platoon C's group 2 has 2" \
  --spacing 2 --changes uneven.csv

echo "A recall that breaks the cap is refused, however far off it is."
echo "5700-03-06,Ann Lee,recall,," >> changes.csv
expect_refusal "line 200002: this recall would put the member over 204 hours" \
  --spacing 2 --changes changes.csv
