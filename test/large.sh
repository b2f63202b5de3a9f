#!/bin/sh
# Runs the built program, $PROGRAM, on statements that are far larger than a real one.
set -eu
. "$(dirname "$0")/helpers.sh"

# Checks a file that has differences, and counts the rows of the report that match a pattern.
# Any more arguments are options for the check.
expect_rows() {
  file=$1 count=$2 pattern=$3
  shift 3
  expect_exit 1 "$PROGRAM" check "$file" "$@"
  rows=$(grep -c -- "$pattern" out || true)
  if [ "$rows" != "$count" ]; then
    echo "$file: expected $count rows with '$pattern', but got $rows"
    exit 1
  fi
}

# 500 departments, and 5,000 ranges in 50 lines, with a gap after each range.
awk 'BEGIN {
  for (d = 0; d < 500; d++) print "departments D" d
  for (i = 0; i < 5000; i++) {
    if (i % 100 == 0) print "line L" i / 100 " ="
    print "+ " i * 10 ".." i * 10 + 8
  }
  print "line Total ="
  for (i = 0; i < 50; i++) print "+ L" i
  print "line ByDepartment ="
  for (d = 0; d < 500; d++) print "+ Total in D" d
  print "check ByDepartment = Total"
  print "check Total = 0..49999"
}' > wide
expect_rows wide 5000 'Omission: account [0-9]*9 in every department$'
grep -q ': equal: ByDepartment and Total' out
"$PROGRAM" expand wide ByDepartment > out
[ "$(grep -c '+1 accounts .* in every department$' out)" = 5000 ]

# Subtotals nested 100,000 deep, with the difference at the bottom.
awk 'BEGIN {
  print "check L99999 = 1..99999"
  for (i = 99999; i > 0; i--) print "line L" i " = L" i - 1 " + " i
  print "line L0 = 0"
}' > deep
expect_rows deep 100000 ': L[0-9]* adds '

# A chart with 100,000 accounts in one omission, and an empty row after each.
awk 'BEGIN {
  print "account,name"
  for (i = 1; i <= 100000; i++) print i ",Account " i "\n,"
}' > chart
echo 'check 0 = 0..100000' > omission
expect_rows omission 100000 'in the chart: \([0-9]*\) Account \1$' --chart chart

# Groups nested 100,000 deep, each defined before the one that it uses, and then as a circle.
awk 'BEGIN {
  print "departments 100, 110, HQ  check 1 not in G99999 = 1"
  for (i = 99999; i > 0; i--) print "group G" i " = G" i - 1 ", 100"
}' > nested
cp nested circle
echo 'group G0 = 100..199' >> nested
expect_rows nested 1 'Omission: account 1 in G99999$'
"$PROGRAM" groups nested > out
[ "$(grep -c '^G[0-9]*: 100, 110$' out)" = 100000 ]

echo 'group G0 = G99999' >> circle
expect_exit 2 "$PROGRAM" groups circle
expect_text err 'circle:2:7: G99999 depends on itself'

# 20,000 departments in 2,000 groups, and a range that takes half of them.
awk 'BEGIN {
  for (d = 0; d < 20000; d++) print "departments " d
  for (i = 0; i < 2000; i++) print "group G" i " = " i * 10 ".." i * 10 + 9
  print "check 1 in 10000..99999 = 1"
}' > numbered
names=$(awk 'BEGIN { printf "G0"; for (i = 1; i < 1000; i++) printf ", G" i }')
expect_rows numbered 1 'kept out: the left side takes 1 only in 10000\.\.99999$'
grep -qxF "  Omission: account 1 in $names" out

# 20,000 numbered departments in order, and a later one that has the value of one of them.
awk 'BEGIN {
  for (d = 0; d < 20000; d++) print "departments " d
  print "departments 0500  line L = 1 in 0..9999  check L = 1"
}' > runs
expect_rows runs 1 '^  Omission: account 1 in 10000\.\.19999$'
"$PROGRAM" expand runs > out
grep -qxF '  +1 account 1 in 0..499, 500, 501..9999, 0500' out

# 20,000 omissions in each of two departments, among the other department's ranges.
awk 'BEGIN {
  print "departments A, B  line Even ="
  for (i = 0; i <= 20000; i++) print "+ " i * 10 ".." i * 10 + 8
  print "line Odd ="
  for (i = 0; i <= 20000; i++) print "+ " i * 10 + 5 ".." i * 10 + 13
  print "check Even in A + Odd in B = 0..200008 in A + 5..200013 in B"
}' > interleaved
expect_rows interleaved 20000 'nearest below: Even adds'
expect_rows interleaved 20000 'nearest above: Odd adds'

# 300 departments, each with a line that excludes one account.
awk 'BEGIN {
  for (d = 0; d < 300; d++) {
    print "departments " 1000 + d "  line D" d " = 4000..6999 in " 1000 + d " except " 4000 + d
  }
  print "check 4000..6999 ="
  for (d = 0; d < 300; d++) print "+ D" d
}' > excluding
expect_rows excluding 300 '^      kept out: by 299 department filters$'
expect_rows excluding 300 ': kept out: '
