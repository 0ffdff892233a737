#!/bin/sh
# Each kind of fault is found in a real process, and whatever survives is cleared away.
set -eu
. "$(dirname "$0")/helpers.sh"

at_rest() {
  code=$1
  shift
  card "$code" --trial idle:0s --ready output:ready "$@"
}

# Runs a shell service that does $1 when it's told to stop.
on_stop() {
  code=$1 action=$2
  shift 2
  at_rest "$code" "$@" -- sh -c "trap '$action' TERM; echo ready; while :; do sleep 0.05; done"
}

at_rest 1 --keep service.lock -- "$samples/runaway.sh"
expect_line out '^idle +D'
expect_line out 'left 1 process running: sleep 600 \(pid [0-9]+, in another session\)'
expect_line out 'left 1 lock held: service.lock \(by pid'
expect_no_line out 'stray'

# A survivor's lock is found when the main process dies of the signal, too.
at_rest 1 --keep lock -- sh -c 'exec 9> lock; flock 9; setsid sleep 600 & echo ready; exec sleep 600'
expect_line out '^idle +D'
expect_line out 'left 1 process running'
expect_line out 'left 1 lock held'

at_rest 1 --grace 300ms -- "$samples/deaf.sh"
expect_line out '^idle +F'
expect_line out 'still running after 300ms'

on_stop 1 'kill -USR1 $$'
expect_line out '^idle +F'
expect_line out 'died of SIGUSR1'

on_stop 1 'echo giving up; exit 7'
expect_line out '^idle +C'
expect_line out 'exited with status 7'
expect_line out '\| giving up'

on_stop 1 'sleep 2.1; exit' --grace 4s
expect_line out '^idle +B'

# Litter is found in read-only folders and in TMPDIR, and lasting data is left out.
on_stop 1 'mkdir -p data/old cache; touch data/old/db a.db cache/x $TMPDIR/t; chmod 0 cache; exit' \
  --keep data --keep '*.db'
expect_line out 'left 3 stray files: cache, cache/x, t$'

# A link is litter itself, and what it leads to is neither searched nor removed.
mkdir outside && touch outside/precious
on_stop 1 "ln -s $PWD/outside link; exit"
expect_line out 'left 1 stray file: link$'
[ -e outside/precious ] || fail "a link was followed out of the scratch folder"

# A lock outside the scratch folder is found too.
on_stop 1 "exec 9> $PWD/outside/lock; flock 9; sleep 600 & exit"
expect_line out 'left 1 lock held: /.*/outside/lock '
flock -n outside/lock true || fail "the lock is still held"

# A child that follows its parent within the time to linger isn't a survivor.
on_stop 0 'sleep 0.2 & exit' --linger 5s

# More output than a pipe holds doesn't hold a shutdown up.
on_stop 0 'head -c 20000000 /dev/zero; exit' --grace 20s

# The service leads its own process group, and gets the chosen signal.
card 0 --trial idle:0s --ready file:up --signal int -- sh -c '
  [ "$(cut -d" " -f5 /proc/$$/stat)" = $$ ] || exit 1
  trap "rm up; exit" INT; touch up; while :; do sleep 0.05; done'

# Lasting data may be declared by a name that leads to it through a link.
on_stop 1 'mkdir v1; ln -s v1 current; touch current/db current/db.tmp; exit' --keep current/db
expect_line out 'left 1 stray file: v1/db.tmp$'

# Following that link leaves its folder's permissions as they were, for the check to see.
at_rest 0 --keep current/db --check '[ "$(stat -c %a "$SCRATCH/v1")" = 500 ]' -- \
  sh -c 'mkdir v1; ln -s v1 current; touch current/db; chmod 500 v1; echo ready; exec sleep 600'
expect_line out '^idle +A'
