# How the shell scripts run the built program, $PROGRAM, and check what it printed. Each script
# starts in an empty folder.
set -e

# A script may lower these. Speed is checked by the processor's time, over all its cores, so that a
# busy machine doesn't fail a test. The clock is only for a run that might hang, and 0 is no limit.
cpu_seconds=unlimited
clock_seconds=0

fail() {
  echo "$1"
  exit 1
}

# Takes the expected exit code and then the arguments. What's printed goes to the files out and err.
run() {
  expected_code=$1
  shift
  code=0
  (ulimit -t "$cpu_seconds" && exec timeout "$clock_seconds" "$PROGRAM" "$@") > out 2> err || code=$?
  [ "$code" = "$expected_code" ] ||
    fail "$*: expected exit code $expected_code, but got $code: $(head -c 200 out err)"
}

# Takes a file, and a whole line that it has to have.
expect_line() {
  grep -qxF -- "$2" "$1" || fail "expected the line '$2' in $1, but got: $(head -5 "$1")"
}

# Takes a file, and a part of a line.
expect_text() {
  grep -qF -- "$2" "$1" || fail "expected '$2' in $1, but got: $(head -5 "$1")"
}

repeat() { awk -v text="$1" -v count="$2" 'BEGIN { while (count--) printf "%s", text }'; }
