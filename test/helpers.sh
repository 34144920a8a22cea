# What the scripts in this folder share. They run the built program, $PROGRAM, in an empty folder.

# Writes roster.csv with this many members, who are dealt to the 27 kelly groups in turn.
write_roster() {
  awk -v members="$1" 'BEGIN {
    print "name,platoon,kelly_group"
    for (n = 0; n < members; n++) {
      print "Member " n "," substr("ABC", n % 3 + 1, 1) "," int(n / 3) % 9 + 1
    }
  }' > roster.csv
}

# Runs the program on roster.csv, with any more options.
run_kelly() {
  "$PROGRAM" roster.csv --first-shift 2027-01-01 "$@"
}

# Takes a pattern and then options. The run has to exit with 1, print no calendar and give a
# message that matches the pattern.
expect_refusal() {
  pattern=$1
  shift
  code=0
  run_kelly "$@" > calendar 2> error || code=$?
  test "$code" = 1
  test ! -s calendar
  grep -q "$pattern" error
}
