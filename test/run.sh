#!/bin/sh
# Tests the output and exit codes of the built program, $PROGRAM. It runs in an empty folder.
set -eu

# Runs a command, saves what it prints in the files out and err, and checks its exit code.
expect_exit() {
  expected_code=$1
  shift
  code=0
  "$@" > out 2> err || code=$?
  if [ "$code" != "$expected_code" ]; then
    echo "$*: expected exit code $expected_code, but got $code: $(cat err)"
    exit 1
  fi
}

expect_text() {
  grep -qF -- "$2" "$1" || { echo "expected '$2' in $1, but got: $(cat "$1")"; exit 1; }
}

printf 'alloc 0xa0 100\nalloc 0xb0 16\nfree 0xa0\ncheckpoint hole\n' > in
expect_exit 0 "$PROGRAM" in
expect_text out '  1         128          16         112           0           1         112  hole'

echo 'free 0xa0' >> in
expect_exit 1 "$PROGRAM" - < in
expect_text err 'line 5: double free of 0xa0, which line 3 freed'

printf 'checkpoint whole\nalloc 0x2' | expect_exit 1 "$PROGRAM" -
expect_text out whole
expect_text err 'line 2: cut off, and skipped'

echo old > elsewhere.svg
ln -s ../elsewhere.svg maps/first-fit-0002.svg
echo checkpoint | expect_exit 0 "$PROGRAM" -
expect_text err 'heapmap: maps/first-fit-0002.svg and any after it are not from this run'

expect_exit 2 "$PROGRAM" missing
expect_text err 'no such file or folder'

expect_exit 0 "$PROGRAM" --help
expect_text out usage
