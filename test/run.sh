#!/bin/sh
# Tests the output and exit codes of the built program, $PROGRAM. It runs in an empty folder.
set -eu

# Runs a command, saves what it prints in the files out and err, and checks its exit code.
expect_exit() {
  expected_code=$1
  shift
  code=0
  "$@" > out 2> err || code=$?
  if [ "$code" != "$expected_code" ]; then
    echo "$*: expected exit code $expected_code, but got $code: $(cat err)"
    exit 1
  fi
}

expect_text() {
  grep -qF -- "$2" "$1" || { echo "expected '$2' in $1, but got: $(cat "$1")"; exit 1; }
}

printf '\001byn0178 2 pol 2\r\nBonn\r\n\002It passed.\r\n\003071045 GMT jan 91\004' > feed
expect_exit 0 "$PROGRAM" feed
expect_text out 'Keywords: Bonn'
expect_text out '    It passed.'

{ printf 'noise'; cat feed; } | expect_exit 1 "$PROGRAM"
expect_text err 'set aside a fragment (offset 0, 5 bytes)'
expect_text out '    It passed.'

expect_exit 2 "$PROGRAM" missing
expect_text err 'no such file or folder'

# Lost output exits with 3, whether that shows at the last flush or partway through, and even if
# something was set aside too.
without_output() { "$@" >&-; }
with_full_disk() { "$@" > /dev/full; }

{ printf 'noise'; yes "$(cat feed)" | head -n 40000; } > long
for file in feed long; do
  expect_exit 3 without_output "$PROGRAM" "$file"
  expect_text err 'the output is incomplete'
  if [ -c /dev/full ]; then
    expect_exit 3 with_full_disk "$PROGRAM" --json "$file"
    expect_text err 'the disk is full'
  fi
done

printf '\001byn0180 2 pol 2' | expect_exit 3 without_output "$PROGRAM" --missing
expect_text err 'the output is incomplete'

# Losing the reports on standard error changes neither the stories nor the exit code.
without_errors() { "$@" 2>&-; }

{ printf 'noise'; cat feed; } | expect_exit 1 without_errors "$PROGRAM"
expect_text out '    It passed.'

expect_exit 0 "$PROGRAM" --help
expect_text out usage
