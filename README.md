# Shutdown Report Card

`report-card` tells a service to stop while it's starting, idle and busy, sometimes twice in quick
succession. Then it grades how the service exited, what it left behind, and what became of its work
and its data. It runs on Linux.

    stet release -o out/report-card

    out/report-card --ready output:ready --keep data \
      --work 'touch "$SCRATCH/job"' --busy-file working -- samples/tidy.sh

    out/report-card --ready port:8123 --work 'curl -s localhost:8123' -- samples/web.py 8123

Both of those get an A. Each failure comes with a command that repeats just its trial:

    $ out/report-card --trial idle:0s --ready output:ready -- samples/runaway.sh
    phase  grade  counted  twice  slowest  evidence
    idle   D      1 of 1   0      50ms     it was ready and quiet, and had been given no work

    Overall: D

    Failures (repeat them from /home/ann/report-card)

    D: idle, 0s in
      left 1 process running: sleep 600 (pid 12630, in another session)
      left 1 lock held: service.lock (by pid 12630)
      left 1 stray file: service.lock
      | ready
      repeat: out/report-card --trial=idle:0s --ready=output:ready -- samples/runaway.sh

The other samples get ready in the same way. `late-trap.sh` litters during startup, `jumpy.py`
litters after a second signal, and `deaf.sh` never stops. `web.py 8123 careless` has no handler.

The exit code is 1 if any trial got less than an A or an uncounted run failed. Otherwise it's 0 if
every phase got an A, and 3 if one is untested. It's 2 if the test couldn't be run.

## Describing a service

The service comes after `--`, and has to stay in the foreground. Each trial starts it in a new
folder, which is also its `$SCRATCH` and `$TMPDIR`, so give it absolute paths as arguments. That's
empty unless you give `--from`.
The signal goes to its main process alone, as with `docker stop`, so it has to tell its own children.

| Option | Meaning |
|-|-|
| `--ready output:TEXT` | It's ready once it has printed TEXT. Its output is a pipe, so it has to flush. |
| `--ready file:PATH` | It's ready once PATH exists in its folder. |
| `--ready port:NUMBER` | It's ready once one of its processes listens on that TCP port. |
| `--from FOLDER` | A prepared folder, whose contents are copied into the service's before every run. |
| `--work COMMAND` | A shell command that makes work. It runs in your folder, with the service's in `$SCRATCH`. If one request is over in a moment, make it a loop, as shown below. |
| `--work-wait TIME` | How long the work command has to end once the service is gone. It's 2s by default, and may be `0s`. |
| `--check COMMAND` | A shell command that succeeds if the service left its data sound. |
| `--busy-file PATH` | A file that the service has only while it's working. |
| `--keep PATH` | Lasting data: a file, a folder, or a pattern such as `'*.db'` or `'**/*.log'`. You can repeat it. |
| `--trial PHASE:DELAY[:GAP]` | Run just this trial: signal DELAY into the phase, and again after GAP. You can repeat it. |

`--work` and `--check` are refused, with code 2, if they're given twice, or are empty or only whitespace.

`--help` has the rest: the signal (SIGTERM), the grace period (5s), the number of rounds and the waits.

## A prepared folder

If the service won't start in an empty folder, don't wrap it in a script that copies its data in, or
the startup trials will signal that script. Give the tester the data instead:

    out/report-card --from prepared --ready port:5432 -- /usr/local/bin/my-database

Before every launch, counted or not, the tester copies all that's in `prepared` into the new scratch
folder, including hidden files and empty folders, each with its permissions. Owners and times aren't
copied, and the scratch folder itself stays private. A relative path starts from your folder, and the
tester never changes the original.

The copy is written out to disk before the launch, so it's no part of the startup time, a trial's
delay or `--patience`.

A path that was copied isn't a stray file, even if the service changed it, and removing it is no
fault, so use `--check` to judge what became of it. Anything new is a stray file as usual, even inside
a copied folder, unless `--keep` spares it.

The tester names the path at fault, and stops with code 2 and no report, if the folder:

- is missing, isn't a folder, or is partly unreadable;
- holds anything but folders and regular files, such as a link or a socket;
- holds the file that `--ready file:` names, which would make a starting service look ready. That's so
  even if the service only reaches it later, by making a link or moving a folder; or
- is or holds the place where scratch folders are made, which is your `$TMPDIR`, or else /tmp.

## The work

In a counted busy trial, the work command runs on while the service stops. Once the service and any
survivors are gone, it has `--work-wait` to end, and then whatever is left of it is killed. Its own
process decides the outcome:

- **finished:** it ended after the first signal, with status 0.
- **dropped:** it ended after the first signal, with another status or by a signal that the tester
  didn't send. That's a C, even after a second signal.
- **unknown:** it had ended before the first signal, or the tester had to kill it. That's no fault.

`hasty.py` exits cleanly, but drops its request:

    $ out/report-card --trial busy:100ms --ready port:8123 --work 'curl -fsS localhost:8123' \
        -- samples/hasty.py 8123
    ...
    Overall: C
    Work: 0 finished, 1 dropped, 0 unknown
    ...
    C: busy, 100ms in
      dropped its work: the work command exited with status 52
      | work: curl: (52) Empty reply from server

A loop of requests has to succeed when a new connection is refused (curl's status 7), and fail when
a request is cut off. With this one, `web.py` gets an A and `hasty.py` a C:

    --work 'while :; do curl -fsS localhost:8123; s=$?; case $s in 0) ;; 7) exit 0;; *) exit $s;; esac; done'

A connection that's still in the kernel's queue when the server stops listening is cut off too.

**Only the work command's status is judged.** A command that just queues a job says nothing of what
became of it, so it needs a check. And `while curl ...; do :; done` succeeds however its last request
ended. An A with unknown work doesn't show that anything was finished.

## The data

The check runs once in every counted trial, however the service ended, after the service, its
survivors and the work command are all gone. It runs in your folder, with:

- `$SCRATCH`: the service's folder, not yet removed.
- `$PHASE`: startup, idle or busy.
- `$WORK`: the outcome above, or empty outside busy. Use it to check that finished work was stored.

It passes if its own process ends with status 0 within `--patience`. Anything else is an F for that
trial, and the rest still run. Whatever is left of it is then killed. `torn.sh` exits cleanly, but
leaves its ledger half written:

    $ out/report-card --trial busy:0s --ready output:ready --keep ledger \
        --work 'touch "$SCRATCH/job"' --busy-file working \
        --check 'cd "$SCRATCH"; [ ! -e ledger ] || tail -n 1 ledger | grep -qx end' -- samples/torn.sh
    ...
    Overall: F
    Work: 0 finished, 0 dropped, 1 unknown
    ...
    F: busy, 0s in
      failed its check: the check exited with status 1
      | ready

**A check has to allow for a service that was stopped before it wrote anything,** as this one does
with `[ ! -e ledger ]`.

Neither wait adds to the service's exit time or to its children's `--linger`. Stray files are listed
before both, so what the two commands do afterward neither adds one nor hides one.

## The moments

Each of the N rounds (3 by default) tries every phase with one signal and with two, at these moments:

- **Startup:** the middle of each Nth of the time that the first run took to get ready.
- **Idle:** 0, 25 ms, 50 ms and so on after it's first seen to be idle.
- **Busy:** 0, 1/N, 2/N and so on of a job's length, after it's first seen to be busy.

A job lasts from the first evidence of busy until the busy file goes or, without one, the work command
ends. A longer one than 2s, such as a loop, is taken as 2s. The tester measures it in a timing run,
which it stops 2s after that first evidence. If it can't, the busy moments are spaced like the idle ones.

**One timing may not fit every run.** If startups or jobs vary in length, the later part of a long one
goes untried, and a short one may be over before its moment. Add rounds for closer moments, or choose
your own with `--trial`.

## Evidence

The service is never paused, and gets its signal just as it would from `kill`. The tester reads the
evidence last of all and then signals at once, so the service has only an instant in which to move on
to another phase. On a crowded machine, or with `--ready port:`, that can be a few milliseconds.

- **Startup:** it hasn't shown its sign of being ready.
- **Idle:** it's ready, has been given no work, and has used at most 10% of a core over 200 ms.
- **Busy:** its busy file has appeared. If it has none, the work command is still running, and the
  service either holds a connection from it, or was quiet and is now using at least 25% of a core.

An open connection counts as busy even between requests, as an idle keep-alive one does. For a Unix
socket, /proc doesn't name the peer, so anyone's newly accepted connection counts while the work
command holds any Unix socket, as Python's asyncio does. A request of a few milliseconds is over
before /proc can name its ends. So once the work command has been seen to call the service, it's
enough that each holds a socket that it has only just opened, though those two might lead elsewhere.
Name a busy file if any of that matters.

The work command is paused with SIGSTOP while the tester looks for its connections and sends the
signal. As after Ctrl-Z, its calls such as `epoll_wait` then fail with EINTR, and it has to try them
again.

A missed moment is tried up to three more times, earlier each time, and is then marked untested.

## Grades

A trial gets the grade of its worst fault, and a phase that of its worst trial.

| Grade | The service |
|-|-|
| A | exited promptly, with status 0 or by the signal (or 128 plus its number), and left nothing |
| B | took over half of its grace period |
| C | left stray files, exited with another status, died under load with no handler, or dropped its work |
| D | left a process running or a file lock held |
| F | had to be killed, died of another signal, or failed its check |

The tester begins with a first run, which times the startup and is signaled as soon as it's ready.
That run, the timing run and any attempt that missed its moment are *uncounted*, and have no part in a
phase's grade. They have no wait for the work and no check, but one fails if the service's main process:

- is still running but not ready when `--patience` runs out, even if it then stops properly;
- ends before it's signaled, by any signal or with any status but 0; or
- is signaled, and then has to be killed, or dies of a different signal.

Nothing else fails it. Such a failure makes the overall grade an F and the exit code 1. A trial lists
only the first of its attempts that failed so, and the first run has the first trial's command. The
timing run has that of `--trial busy:2s`.

    F: uncounted, aiming for busy, 0s in
      died of SIGSEGV before it was signaled
      | ready
      repeat: ...

If the service exits by itself in the first run, or never gets ready there, it can't be tested at
all, and the exit code is 2.

The tester can't tell your handler from a runtime's own. Node, Go and Java each install one that just
ends the process. Any handler counts, even one that lets a second signal kill the service in the
middle of its work. So such a service is caught only if the work command or the check then fails.
A service that's asleep in `sigwait` is handling the signal too. The tester can't see which signals
it awaits, so one that left the stop signal out isn't marked down for dying under load.

Stray files are looked for only in the service's folder, so one that it leaves in /tmp isn't found.
Java ignores `$TMPDIR`, and puts its temporary files there.

## What's proved, and what's only tested

The proofs are about what the tester decides from what it has seen, and the order of its steps. For
every rule below, these parts are only tested:

- reading your options, running your commands, and sending the right signal at the right time;
- reading from Linux whether a process is still running, how it ended and how long it took; and
- printing the grades, counts and faults in the report. The exit code doesn't depend on that.

The scripts in test/ run the tester on real processes, and need Python, curl and util-linux.
slow/trees.sh, which tries very large trees of files, is run by hand.

**Grades**
- Proved: a trial's grade is that of its worst fault. It's never an A if a stray file, a lock or a
  survivor was found, or if the exit was slow or had a bad status. A service that had to be killed
  gets an F.
- Proved: every phase is planned with one signal and with two, as many times as there are rounds.
  Each trial is recorded once, as counted or as untested. An attempt that counts is never dropped or
  tried again.
- Proved: a phase's grade is that of its worst counted trial, and it has no grade without one. The
  exit code isn't 0 if any counted trial got less than an A, or if a phase was only ever missed.
- Proved: if the service had to be killed in any run, or the tester gave up waiting for it to get
  ready, the exit code isn't 0. If an uncounted run failed, as "Grades" above describes, the exit
  code isn't 0 either, and the overall grade is an F.
- Proved: if any of a trial's uncounted attempts failed, just one of those is recorded, with its own
  delay. No such failure is recorded unless a run failed.
- Only tested: how a job is timed, and where the moments fall.
- Only tested: that it's the first such attempt, when the tester gives up waiting, finding the files,
  locks and survivors, telling whether the service had a handler, and that a second signal arrives
  separately from the first.

**The work and the data**
- Proved: a trial whose work was dropped never gets an A, and one whose check didn't pass gets an F.
  Either way, the exit code isn't 0.
- Proved: work is called finished or dropped only if its command was seen running after the signal
  was sent, and was then seen to end without being killed by the tester. It's finished if its status
  was 0, and otherwise dropped.
- Proved: with `--check`, every counted trial is checked, once. The service's survivors are killed
  and its files are listed before the wait for the work, and the check comes after that.
- Only tested: how long the work and the check are waited for, the check's folder and variables, and
  that an uncounted run has no wait for the work and no check.

**Evidence**
- Proved: a counted trial's first signal is sent only if the latest look had evidence of the phase. A
  running work command is never evidence by itself. The load is measured before that look.
- Proved: the only signals that the tester aims at the service's main process are the stop signals
  and SIGKILL. The only processes that it pauses are those on the work command's list.
- Proved: a service that was ever seen to be ready isn't counted as starting, even if its sign has
  gone since. It's counted as idle only before it's given work, and as busy only after.
- Only tested: reading the output, files and sockets, and measuring the load. The tester looks every
  few milliseconds, so a file or a port that comes and goes between two looks isn't seen.

**Lasting data**
- Proved: a path that `--keep` names or matches, and anything below it, is never called a stray file.
- Proved: every other path that was found is called one, unless it came from the prepared folder, is
  a folder above lasting data, or is reached from a `--keep` through links.
- Only tested: what a pattern matches, where a link leads, and that the folders above lasting data
  are spared.

**The prepared folder**
- Proved: with `--from`, each run launches the service at most once, and only after the copy into
  that run's folder has succeeded.
- Proved: a path that was recorded as copied is never called a stray file in that run, and the
  service isn't launched if its `--ready` file is one of those paths.
- Only tested: that each run's folder is new, that the copy and its record are complete and exact,
  that the copying takes none of the service's time, and which folders are refused.
- Only tested: that a copied file isn't taken for the ready or the busy file when it's reached through
  a link or a folder that has been moved.
- Only tested: that the tester leaves the prepared folder unchanged.

**Strangers.** The tester must never signal a process that your commands didn't start.
- Proved: it signals a process that it found in /proc only if that's a command's main process or is
  on its list of descendants. It names the process by its number and its start time together, so a
  later one with the same number isn't taken for it.
- Only tested: that no stranger gets on that list. The test with real strangers is skipped on a
  machine with over 131,072 process numbers, or if other programs keep taking the ones that it wants.
- Only tested: that no stranger is reached by the last resort, which is to kill a command's whole
  process group and any orphans that the tester has adopted.

**Clearing up.** Nothing that a trial started should outlive the tester.
- Proved: once the service is launched, its run ends with killing what's left of it and of the work
  command, even after an error or an interruption. That succeeds only if a last look finds none of
  their processes running. A check that was started is cleared away likewise.
- Proved: every run, counted or not, waits for the service's children, unless there's an error or an
  interruption.
- Only tested: how long that wait is, that nothing is really left afterward, and what happens if the
  tester itself is killed.
- There's one known gap, if the tester already had a child when it started, as after a shell's
  `exec`. If the service then sends SIGKILL to its own parent, its processes can be left running and
  go unreported, even ones that it started seconds before.

**Repeating a failure**
- Proved: for each failure, counted or not, the printed report has the command that's built from its
  trial, with its second signal, and from your options.
- Only tested: that the command spells those out properly, that running it in a shell repeats the
  failure, and which trial's command a failure in the first run or the timing run gets.
