#!/bin/sh
# Tries the built program on real files, and on a named pipe.
. "$(dirname "$0")/helpers.sh"

printf 'max-length 63\nä = ae\n' > policy
printf 'bär Ann\n' > names
run 0 sizes policy names
expect_text out 'bär   Ann            2'

run 2 sizes policy missing
expect_text err 'no such file or folder'

printf 'baer Bob\nkäse Bob\n' > day
run 1 apply policy names day --save names
printf 'bär Ann\nkäse Bob\n' | cmp - names

# A name that's added by hand during a run isn't saved over. The pipe makes the run wait for it.
mkfifo pipe
timeout 20 sh -c '{ cat names; echo "bonn Cy" >> names; } > pipe' &
echo 'ulm Dee' > day
clock_seconds=20
run 2 apply policy pipe day --save names
wait
expect_text err 'it has changed since it was read'
printf 'bär Ann\nkäse Bob\nbonn Cy\n' | cmp - names

run 0 --help
expect_text out usage
