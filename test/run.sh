#!/bin/sh
# Tests the output and exit codes of the built program, $PROGRAM. It runs in an empty folder.
set -eu

# Runs a command, saves what it prints in the files out and err, and checks its exit code.
expect_exit() {
  expected_code=$1
  shift
  code=0
  "$@" > out 2> err || code=$?
  if [ "$code" != "$expected_code" ]; then
    echo "$*: expected exit code $expected_code, but got $code: $(cat err)"
    exit 1
  fi
}

expect_text() {
  grep -qF -- "$2" "$1" || { echo "expected '$2' in $1, but got: $(cat "$1")"; exit 1; }
}

echo '2x(4x2.4@3 L 2x2.4@3 L) close' > house
expect_exit 0 "$PROGRAM" house
expect_text out 'Total: 32 standards, 96 ledgers, 48 transoms'

expect_exit 1 "$PROGRAM" -e '3x2.4@3 L 24@3'
expect_text err '<job>:1:11: error:'
test ! -s out

# An argument's bad bytes reach the program in another form than a file's.
expect_exit 1 "$PROGRAM" -e "$(printf '2.4@3 \351')"
expect_text err "but found a byte that isn't UTF-8"

expect_exit 2 "$PROGRAM" missing
expect_text err 'no such file or folder'

expect_exit 0 "$PROGRAM" --help
expect_text out usage
expect_text out '2.4@3'
expect_text out '2.4@3-5'
expect_text out 'stock ('
expect_text out '4.4 kg'
expect_text out 'Not included: boards, braces, guardrails and ties'
expect_text out "What the scaffold can bear isn't checked"

# The largest job, with every size at its limit.
expect_exit 0 "$PROGRAM" -e 'width 6.4 lift-height 6.4 4x(24999x6.4@1000 L) close'
expect_text out 'Total: 200000 standards, 200000000 ledgers, 100000000 transoms'

# The heaviest load, whose weight is 4.4 x 6.4 x 500,000,000 kg of tube and 800,000,000 fittings.
expect_exit 0 "$PROGRAM" -e 'stock (6.4) width 6.2 lift-height 6.4 4x(24999x6.2@1000 L) close'
expect_text out '500000000  tube 6.4 m'
expect_text out 'Weight: 14880000000 kg'

# The largest job of open bays. Each joint has 999 transoms, since neither of its bays has lift 501.
expect_exit 0 "$PROGRAM" -e 'stock (6.4) 50000x(6.2@1-500 6.2@502-1000)'
expect_text out 'Total: 200002 standards, 99900000 ledgers, 99900000 transoms'

# The longest run with no repeats, from a file and from a pipe. A job that's cut short could still
# be a valid one, so only the totals show that all of it was read.
awk 'BEGIN { for (bay = 1; bay <= 100000; bay++) print "2.438@3  # bay " bay }' > long
long_total='Total: 200002 standards, 600000 ledgers, 300003 transoms'
expect_exit 0 "$PROGRAM" long
expect_text out "$long_total"
cat long | expect_exit 0 "$PROGRAM"
expect_text out "$long_total"

echo '2.438@3' >> long
expect_exit 1 "$PROGRAM" long
expect_text err 'long:100001:1: error: this takes the run past 100,000'
test ! -s out
