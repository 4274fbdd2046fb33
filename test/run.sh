#!/bin/sh
# Tests the output and exit codes of the built program, $PROGRAM. It runs in an empty folder.
set -eu

# Runs a command, saves what it prints in the files out and err, and checks its exit code.
expect_exit() {
  expected_code=$1
  shift
  code=0
  "$@" > out 2> err || code=$?
  if [ "$code" != "$expected_code" ]; then
    echo "$*: expected exit code $expected_code, but got $code: $(cat err)"
    exit 1
  fi
}

expect_text() {
  grep -qF -- "$2" "$1" || { echo "expected '$2' in $1, but got: $(cat "$1")"; exit 1; }
}

cat > in <<END
date,tenant,event,unit,to_unit,rent,anchor
2023-01-31,Ann,move-in,A1,,100.01,
2023-02-14,Ann,transfer,A1,A2,100.01,
END
expect_exit 0 "$PROGRAM" in --through 2023-03-31
expect_text out '2023-02-28 to 2023-03-30'
expect_text out '2023-03-31 to 2023-04-29'
expect_text out 'Total for all tenants: 300.03'

if [ -w /dev/full ]; then
  expect_exit 3 sh -c '"$PROGRAM" in > /dev/full'
  expect_text err 'the output is incomplete'

  run='--from 2023-02-01 --through 2023-02-28'
  expect_exit 3 sh -c '"$PROGRAM" in $0 > /dev/full' "$run"
  expect_text err 'the output is incomplete'

  # Closing figures would vouch for rows that were lost.
  expect_exit 3 sh -c '"$PROGRAM" in $0 --csv > /dev/full' "$run"
  expect_text err 'the output is incomplete'
  if grep -q 'Billed' err; then echo "closing figures for lost rows: $(cat err)"; exit 1; fi
  expect_exit 3 sh -c '"$PROGRAM" in $0 --csv 2> /dev/full' "$run"
fi

echo '2023-03-01,Ann,move-out,A1,,,' >> in
expect_exit 1 "$PROGRAM" - < in
expect_text err "line 4: Ann isn't in unit A1 on 2023-03-01"
test ! -s out

expect_exit 2 "$PROGRAM" missing
expect_text err 'no such file or folder'

expect_exit 0 "$PROGRAM" --help
expect_text out usage
