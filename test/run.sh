#!/bin/sh
# Tests the output and exit codes of the built program, $PROGRAM. It runs in an empty folder.
set -e

# Runs a command, saves what it prints in the files out and err, and checks its exit code.
expect_exit() {
  expected_code=$1
  shift
  code=0
  "$@" > out 2> err || code=$?
  if [ "$code" != "$expected_code" ]; then
    echo "$*: expected exit code $expected_code, but got $code: $(cat err)"
    exit 1
  fi
}

expect_text() {
  grep -qF -- "$2" "$1" || { echo "expected '$2' in $1, but got: $(cat "$1")"; exit 1; }
}

printf 'max-length 63\nä = ae\n' > policy
printf 'bär Ann\n' > names
expect_exit 0 "$PROGRAM" sizes policy names
expect_text out 'bär   Ann            2'

expect_exit 2 "$PROGRAM" sizes policy missing
expect_text err 'no such file or folder'

printf 'baer Bob\nkäse Bob\n' > day
expect_exit 1 "$PROGRAM" apply policy names day --save names
printf 'bär Ann\nkäse Bob\n' | cmp - names

# A name that's added by hand during a run isn't saved over. The pipe makes the run wait for it.
mkfifo pipe
timeout 20 sh -c '{ cat names; echo "bonn Cy" >> names; } > pipe' &
echo 'ulm Dee' > day
expect_exit 2 timeout 20 "$PROGRAM" apply policy pipe day --save names
wait
expect_text err 'it has changed since it was read'
printf 'bär Ann\nkäse Bob\nbonn Cy\n' | cmp - names

expect_exit 0 "$PROGRAM" --help
expect_text out usage
