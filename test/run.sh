#!/bin/sh
# Tests the output and exit codes of the built program, $PROGRAM. It runs in an empty folder.
set -eu

# Runs a command, saves what it prints in the files out and err, and checks its exit code.
expect_exit() {
  expected_code=$1
  shift
  code=0
  "$@" > out 2> err || code=$?
  if [ "$code" != "$expected_code" ]; then
    echo "$*: expected exit code $expected_code, but got $code: $(cat err)"
    exit 1
  fi
}

expect_text() {
  grep -qF -- "$2" "$1" || { echo "expected '$2' in $1, but got: $(cat "$1")"; exit 1; }
}

cat > in <<'END'
stock 12000
stagger 500
diameter 32 overlap 1500
design D
  no-overlaps base to base+3000
  vertical main
    cover 84
    levels base to top
    faces front
      from start
      32 at 900 to end
pier P1 D height 20000 base 2000 x 2000 top 2000 x 2000
END
expect_exit 0 "$PROGRAM" in
expect_text out '2  main  front 1000   32  3+4    1500 from level 8500'

sed 's/base+3000/base+10500/' in > tight
expect_exit 1 "$PROGRAM" tight
expect_text out 'no room to stagger its overlaps'
expect_text err '1 bar is unresolved'

expect_exit 2 "$PROGRAM" missing
expect_text err 'no such file or folder'

if [ -w /dev/full ]; then
  expect_exit 3 sh -c '"$PROGRAM" in > /dev/full'
  expect_text err 'the output is incomplete'
fi

expect_exit 0 "$PROGRAM" --help
expect_text out usage
