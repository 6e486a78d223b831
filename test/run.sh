#!/bin/sh
# Tests the output and exit codes of the built program, $PROGRAM. It runs in an empty folder.
set -eu

# Runs a command, saves what it prints in the files out and err, and checks its exit code.
expect_exit() {
  expected_code=$1
  shift
  code=0
  "$@" > out 2> err || code=$?
  if [ "$code" != "$expected_code" ]; then
    echo "$*: expected exit code $expected_code, but got $code: $(cat err)"
    exit 1
  fi
}

expect_text() {
  grep -qF -- "$2" "$1" || { echo "expected '$2' in $1, but got: $(cat "$1")"; exit 1; }
}

cat > log <<'END'
{"at":"2027-01-08T10:00:00Z","event":"start","state":{"room":"Gate","items":[],"flags":[]}}
{"at":"2027-01-08T10:00:09Z","event":"move","command":"north","state":{"room":"Hall","items":[],"flags":[]}}
END
expect_exit 0 "$PROGRAM" log
expect_text out '> north'
expect_exit 0 "$PROGRAM" - < log
expect_text out '1 move in 9s'

if [ -c /dev/full ]; then
  expect_exit 3 sh -c '"$PROGRAM" log > /dev/full'
  expect_text err 'the output is incomplete'
fi

echo 'go north' >> log
expect_exit 1 "$PROGRAM" log
expect_text err 'log:3: '

expect_exit 2 "$PROGRAM" missing
expect_text err 'no such file or folder'

expect_exit 0 "$PROGRAM" --help
expect_text out usage
