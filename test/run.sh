#!/bin/sh
# Tests the output and exit codes of the built program, $PROGRAM. It runs in an empty folder.
set -eu
. "$(dirname "$0")/helpers.sh"

echo 'check 10..19 + 20..29 = 10..29' > equal
expect_exit 0 "$PROGRAM" check equal
expect_text out '1 check: 1 equal, 0 not equal'

echo 'check 10..19 + 21..29 = 10..29' > gap
expect_exit 1 "$PROGRAM" check gap
expect_text out 'Omission: account 20'

expect_exit 2 "$PROGRAM" check missing
expect_text err 'no such file or folder'

echo 'line Cash = 10..19' > lines
expect_exit 0 "$PROGRAM" expand lines
expect_text out '+1 accounts 10..19'

echo 'departments 100, 110, HQ  group Plants = 100..199' > plants
expect_exit 0 "$PROGRAM" groups plants
expect_text out 'Plants: 100, 110'

# A verdict that nobody could read isn't a pass, or a difference either.
without_output() { "$@" >&-; }
to_full_disk() { "$@" > /dev/full; }
expect_loss_reported() {
  for losing in without_output to_full_disk; do
    expect_exit 3 $losing "$PROGRAM" "$@"
    expect_text err 'the output is incomplete'
  done
}

for arguments in 'check equal' 'check gap' 'expand lines' 'groups plants'; do
  expect_loss_reported $arguments
done

# Every way of asking for help prints it, or else says that it couldn't.
for command in '' check expand groups; do
  for arguments in "$command --help" "$command -h" "help $command" "$command ${command:+in} -h"; do
    expect_exit 0 "$PROGRAM" $arguments
    expect_text out "usage: once $command"
    expect_loss_reported $arguments
  done
done

expect_exit 0 "$PROGRAM" --help
expect_text out usage
expect_text out 'groups FILE'
expect_text out 'group Plants = 100..199'
expect_text out '100..120'
