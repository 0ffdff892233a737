# Shared by the scripts here, each of which runs the built program, $PROGRAM, in an empty folder.
samples=$(cd "$(dirname "$0")/../samples" && pwd)

# Every scratch folder goes in here, which also marks the processes that the tester starts.
mkdir scratch
export TMPDIR="$PWD/scratch"

fail() {
  echo "$*"
  cat out err
  exit 1
}

# Prints the numbers of the processes that are running with a scratch folder of this script's.
leftovers() {
  grep -lsF "SCRATCH=$(cd scratch && pwd -P)/" /proc/[0-9]*/environ | cut -d/ -f3
}

expect_nothing_left() {
  [ -z "$(leftovers)" ] || fail "processes were left running: $(leftovers)"
  [ -z "$(ls -A scratch)" ] || fail "scratch folders were left: $(ls -A scratch)"
}

# card CODE ARGUMENTS... runs the tester, saves what it prints in `out` and `err`, and checks that
# it exits with CODE and leaves nothing behind.
card() {
  expected=$1
  shift
  : > runs  # A numbered service counts its launches in this.
  code=0
  "$PROGRAM" "$@" > out 2> err || code=$?
  [ "$code" = "$expected" ] || fail "$*: expected exit code $expected, but got $code"
  expect_nothing_left
}

# repeat_first_failure runs the command that's under the report's first failure, as `card 1` would.
repeat_first_failure() {
  eval "set -- $(sed -n 's/^  repeat: //p' out | head -n 1)"
  [ "$1" = "$PROGRAM" ] || fail "the command to repeat a failure begins with $1"
  shift
  card 1 "$@"
}

# Writes service.sh from standard input. There $run is the number of its launch in the latest `card`,
# and is 0 in the first run.
write_numbered_service() {
  { echo "run=\$(wc -l < '$PWD/runs'); echo >> '$PWD/runs'"; cat; } > service.sh
}

# expect_runs COUNT checks how many times the latest `card` launched the numbered service.
expect_runs() { [ "$(wc -l < runs)" = "$1" ] || fail "expected $1 runs, not $(wc -l < runs)"; }

# From here on, permissions hold for the tester and its commands even if this script is run by root.
obey_permissions() {
  [ "$(id -u)" = 0 ] || return 0
  export UNBOUND_PROGRAM="$PROGRAM"
  rights=-dac_override,-dac_read_search,-fsetid
  PROGRAM=$PWD/bound-program
  printf '#!/bin/sh\nexec setpriv --bounding-set=%s --inh-caps=%s "$UNBOUND_PROGRAM" "$@"\n' \
    "$rights" "$rights" > "$PROGRAM"
  chmod +x "$PROGRAM"
}

expect_line() { grep -qE -- "$2" "$1" || fail "expected a line like '$2' in $1"; }
expect_no_line() { ! grep -qE -- "$2" "$1" || fail "expected no line like '$2' in $1"; }

# Checks that the whole report is just what's on standard input.
expect_report() { diff - out || fail "that isn't the report that was expected"; }

# expect_no_report [CASE] checks that there was none. CASE is for the message if there was.
expect_no_report() { [ ! -s out ] || fail "${1:+$1: }a report was printed"; }

# expect_work FINISHED DROPPED UNKNOWN checks the line directly under the overall grade.
expect_work() {
  line="Work: $1 finished, $2 dropped, $3 unknown"
  [ "$(sed -n '/^Overall: /{n;p;}' out)" = "$line" ] || fail "expected '$line'"
}

list_failures() { sed '/^Untested$/,$d' out | sed -n '/^[A-F]: /,$p' | sed '/^  repeat: /,/^$/d'; }

# Checks that the report's failures, less their commands, are just what's on standard input.
expect_failures() {
  list_failures > failures
  diff - failures || fail "those aren't the failures that were expected"
}

# Checks that the command under the first failure gives just the failures that the report has now.
expect_repeatable() {
  list_failures > first-failures
  repeat_first_failure
  expect_failures < first-failures
}
