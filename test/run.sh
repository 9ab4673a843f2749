#!/bin/sh
# Tests the output and exit codes of the built program, $PROGRAM. It runs in an empty folder.
set -eu

# Runs a command, saves what it prints in the files out and err, and checks its exit code.
expect_exit() {
  expected_code=$1
  shift
  code=0
  "$@" > out 2> err || code=$?
  if [ "$code" != "$expected_code" ]; then
    echo "$*: expected exit code $expected_code, but got $code: $(cat err)"
    exit 1
  fi
}

expect_text() {
  grep -qF -- "$2" "$1" || { echo "expected '$2' in $1, but got: $(cat "$1")"; exit 1; }
}

cat > in <<END
region Europe/Berlin
years 2024 2024
offset +01:00
2024-03-31T01:00:00Z +02:00
2024-10-27T01:00:00Z +01:00
END
expect_exit 0 "$PROGRAM" in
expect_text out 'from the last Sunday of March at 02:00'
expect_text out 'Exceptions: none'

expect_exit 0 "$PROGRAM" --tz-only in
printf 'Europe/Berlin\t<+01>-1<+02>,M3.5.0,M10.5.0/3\n' | cmp - out
expect_text err 'clockfit: Europe/Berlin: tie in '

if [ -w /dev/full ]; then
  expect_exit 3 sh -c '"$PROGRAM" in > /dev/full'
  expect_text err 'the report is incomplete'

  # Berlin has ties, but a table that was lost gets no warning, and a lost warning costs no table.
  expect_exit 3 sh -c '"$PROGRAM" --tz-only in > /dev/full'
  test "$(wc -l < err)" -eq 1
  expect_exit 0 sh -c '"$PROGRAM" --tz-only in 2> /dev/full'
  expect_text out 'Europe/Berlin'
fi

echo 'next spring' >> in
expect_exit 1 "$PROGRAM" < in
expect_text err 'line 6: expected a time and the new offset'

expect_exit 2 "$PROGRAM" missing
expect_text err 'no such file or folder'

expect_exit 0 "$PROGRAM" --help
expect_text out usage
