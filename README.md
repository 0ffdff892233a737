# Shutdown Report Card

Services often get told to stop at the worst moment. `report-card` shows you how yours takes it,
before a deployment does. It launches your service many times, and signals it while it's starting,
idle and busy, sometimes twice in quick succession. Then it grades how the service exited, what it
left behind, and what became of its work and its data. It runs on Linux.

This page says how to use it, then what it can miss ([Limits](#limits)), and last
[what's proved and what's only tested](#whats-proved-and-whats-only-tested).

## Trying it

Run these from the top of this repository. The first command builds the tester. The second grades a
well-behaved sample, which prints "ready" once it has started, takes a job when the file `job`
appears, has the file `working` while it's busy, and keeps lasting data in `data`.

    $ stet release -o out/report-card
    ...
    $ out/report-card --ready output:ready --keep data \
        --work 'touch "$SCRATCH/job"' --busy-file working -- samples/tidy.sh
    phase    grade  counted  twice  slowest  evidence
    startup  A      6 of 6   3      338ms    it wasn't ready yet
    idle     A      6 of 6   2      52ms     it was ready and quiet, and had been given no work
    busy     A      6 of 6   3      399ms    its busy file had appeared

    Overall: A
    Work: 0 finished, 0 dropped, 6 unknown

That takes about 15 seconds. Here and below, your times, folder and process numbers will differ,
and so may the "twice" column, which counts the trials whose service lasted until a second signal.

A *trial* signals one launch of the service at one moment of a phase. It's *counted* only if there
was evidence that the service was in that phase. Each failure comes with a command that repeats just
its trial:

    $ out/report-card --trial idle:0s --ready output:ready -- samples/runaway.sh
    phase  grade  counted  twice  slowest  evidence
    idle   D      1 of 1   0      2ms      it was ready and quiet, and had been given no work

    Overall: D

    Failures (repeat them from /home/ann/report-card)

    D: idle, 0s in
      left 1 process running: sleep 600 (pid 12630, in another session)
      left 1 lock held: service.lock (by pid 12630)
      left 1 stray file: service.lock
      | ready
      repeat: out/report-card --trial=idle:0s --ready=output:ready -- samples/runaway.sh

Three more samples get ready in the same way. `late-trap.sh` litters during startup, `jumpy.py`
litters after a second signal, and `deaf.sh` never stops.

A server can be recognized by its port, and kept busy with a request. This one needs Python and curl.
It gets an A, unless you add the argument `careless`, which leaves it with no handler.

    $ out/report-card --ready port:8123 --work 'curl -s localhost:8123' -- samples/web.py 8123
    ...
    Overall: A
    ...

The exit code is 1 if any trial got less than an A or an uncounted run failed. Otherwise it's 0 if
every phase got an A, and 3 if one is untested. It's 2 if the test couldn't be run.

## Describing your service

The service comes after `--`, and has to stay in the foreground. Each launch starts in a new scratch
folder, which is also its `$SCRATCH` and `$TMPDIR`, so give it absolute paths to any files outside
that. The folder is empty unless you give `--from`. The signal goes to its main process alone, as with
`docker stop`, so it has to tell its own children.

| Option | Meaning |
|-|-|
| `--ready output:TEXT` | It's ready once it has printed TEXT. Its output is a pipe, so it has to flush. |
| `--ready file:PATH` | It's ready once PATH exists in its folder. |
| `--ready port:NUMBER` | It's ready once one of its processes listens on that TCP port. |
| `--from FOLDER` | The contents of this prepared folder are copied into the service's before every run. |
| `--work COMMAND` | This shell command makes work, and without it the busy phase is untested. It runs in your folder, with the service's in `$SCRATCH`. If one request is over in a moment, make it a loop, as shown below. |
| `--work-wait TIME` | The work command has this long to end once the service is gone. It's 2s by default, and may be `0s`. |
| `--check COMMAND` | This shell command succeeds if the service left its data sound. |
| `--busy-file PATH` | The service has this file only while it's working. |
| `--keep PATH` | This is lasting data, and never a stray file. It may be a file, a folder, or a pattern such as `'*.db'` or `'**/*.log'`. You can repeat it. |
| `--trial PHASE:DELAY[:GAP]` | Only this trial is run. It signals DELAY into the phase, and again after GAP. You can repeat it. |

`--work` and `--check` are refused, with code 2, if they're given twice, or are empty or only whitespace.

`--help` has the rest: the signal (SIGTERM), the grace period (5s), the number of rounds and the waits.

### A prepared folder

If the service won't start in an empty folder, don't wrap it in a script that copies its data in, or
the startup trials will signal that script. Give the tester the data instead:

    $ mkdir -p tmp/prepared && echo blue > tmp/prepared/settings
    $ out/report-card --from tmp/prepared --trial idle:0s --ready output:blue \
        -- sh -c 'cat settings; exec sleep 600'
    ...
    Overall: A

Before every launch, counted or not, the tester copies all that's in the prepared folder into the new
scratch folder, including hidden files and empty folders, each with its permissions. The scratch
folder itself stays private. A relative `--from` starts from your folder, and the tester never changes
the original. The copy is written out to disk before the launch, so it's no part of the startup time,
a trial's delay or `--patience`.

A path that was copied isn't a stray file, even if the service changed it, and removing it is no
fault. Anything new is a stray file as usual, even inside a copied folder, unless `--keep` spares it.

The tester names the path at fault, and stops with code 2 and no report, if the folder:

- is missing, isn't a folder, or is partly unreadable;
- holds anything but folders and regular files, such as a link or a socket;
- holds the file that `--ready file:` names, which would make a starting service look ready. That's so
  even if the service only reaches it later, by making a link or moving a folder; or
- is or holds the place where scratch folders are made, which is your `$TMPDIR`, or else /tmp.

### The work

In a counted busy trial, the work command runs on while the service stops. Once the service and any
survivors are gone, it has `--work-wait` to end, and then whatever is left of it is killed. Its own
process decides the outcome:

- The work is **finished** if it ended after the first signal, with status 0.
- The work is **dropped** if it ended after the first signal, with another status or by a signal that
  the tester didn't send. That's a C, even after a second signal.
- The outcome is **unknown** if it had ended before the first signal, or the tester had to kill it.
  That's no fault.

`hasty.py` exits cleanly, but drops its request:

    $ out/report-card --trial busy:100ms --ready port:8123 --work 'curl -fsS localhost:8123' \
        -- samples/hasty.py 8123
    ...
    Overall: C
    Work: 0 finished, 1 dropped, 0 unknown
    ...
    C: busy, 100ms in
      dropped its work: the work command exited with status 52
      | work: curl: (52) Empty reply from server
    ...

A loop of requests has to succeed when a new connection is refused (curl's status 7), and fail when
a request is cut off. With this one, `web.py` gets an A and `hasty.py` a C:

    $ out/report-card --trial busy:100ms --ready port:8123 \
        --work 'while :; do curl -fsS localhost:8123; s=$?; case $s in 0) ;; 7) exit 0;; *) exit $s;; esac; done' \
        -- samples/web.py 8123
    ...
    Overall: A
    Work: 1 finished, 0 dropped, 0 unknown

A connection that's still in the kernel's queue when the server stops listening is cut off too.

### The data

The check runs once in every counted trial, however the service ended, after the service, its
survivors and the work command are all gone. It runs in your folder, with these variables:

- `$SCRATCH` is the service's folder, which hasn't been removed yet.
- `$PHASE` is startup, idle or busy.
- `$WORK` is the outcome above, or empty outside busy. Use it to check that finished work was stored.

It passes if its own process ends with status 0 within `--patience`. Anything else is an F for that
trial, and the rest still run. Whatever is left of it is then killed. `torn.sh` exits cleanly, but
leaves its ledger half written:

    $ out/report-card --trial busy:0s --ready output:ready --keep ledger \
        --work 'touch "$SCRATCH/job"' --busy-file working \
        --check 'cd "$SCRATCH"; [ ! -e ledger ] || tail -n 1 ledger | grep -qx end' -- samples/torn.sh
    ...
    Overall: F
    ...
    F: busy, 0s in
      failed its check: the check exited with status 1
      | ready
    ...

**A check has to allow for a service that was stopped before it wrote anything,** as this one does
with `[ ! -e ledger ]`.

The waits for the work and the check don't add to the service's exit time or to its children's
`--linger`. Stray files are listed before both, so what the two commands do afterward neither adds
one nor hides one.

Either command may print as much as it likes, as a check does that reads all the data back. During
those waits the tester takes the output about as quickly as `cat` would, and keeps only its end. It
does the same for the service while that's starting or stopping.

## How it tests

### The runs

The tester begins with a *first run*, which times the startup and is signaled as soon as it's ready.
If the service exits by itself there, or never gets ready, it can't be tested at all, and the exit
code is 2.

Next, a *timing run* measures a job. That lasts from the first evidence of busy until the busy file
goes or, without one, the work command ends. A longer one than 2s, such as a loop, is taken as 2s. The
timing run is stopped 2s after that first evidence.

Then come the trials. Each of the N rounds (3 by default) tries every phase with one signal and with
two, at these moments:

- A **startup** trial aims for the middle of each Nth of the time that the first run took to get ready.
- An **idle** trial aims for 0, 25 ms, 50 ms and so on after the service is first seen to be idle.
- A **busy** trial aims for 0, 1/N, 2/N and so on of a job's length, after the service is first seen
  to be busy. If the job couldn't be timed, these are spaced like the idle ones.

If an attempt misses its moment, the trial is tried up to three more times, earlier each time, and is
then listed as untested.

### The evidence

The service is never paused, and gets its signal just as it would from `kill`. The tester reads the
evidence last of all, and then signals at once.

- The service is **starting** if it hasn't shown its sign of being ready.
- It's **idle** if it's ready, has been given no work, and has used at most 10% of a core over 200 ms.
- It's **busy** if its busy file has appeared. If it has none, it's busy if the work command is still
  running, and the service either holds a connection from it, or was quiet and is now using at least
  25% of a core.

A quick request is over before /proc can name its ends. So once the work command has been seen to
call the service, it's evidence enough that each holds a socket that it has only just opened.

The work command is paused with SIGSTOP while the tester sends the signal. Without a busy file, it's
also paused briefly many times while the tester looks for its connections.

### The grades

A trial gets the grade of its worst fault, and a phase that of its worst counted trial.

| Grade | The service |
|-|-|
| A | exited promptly, with status 0 or by the signal (or 128 plus its number), and left nothing |
| B | took over half of its grace period |
| C | left stray files, exited with another status, died under load with no handler, or dropped its work |
| D | left a process running or a file lock held |
| F | had to be killed, died of another signal, or failed its check |

Its children get `--linger` (500ms) to exit after the main process, and then count as survivors. A
service that's asleep in `sigwait` is handling the signal.

The first run, the timing run and any attempt that missed its moment are *uncounted*, and have no part
in a phase's grade. They have no wait for the work and no check, but one fails if the service's main
process:

- is still running but not ready when `--patience` runs out, even if it then stops properly;
- ends before it's signaled, by any signal or with any status but 0; or
- is signaled, and then has to be killed, or dies of a different signal.

Nothing else fails it. Such a failure makes the overall grade an F and the exit code 1. A trial lists
only the first of its attempts that failed so, and the first run has the first trial's command. The
timing run has that of `--trial busy:2s`.

    F: uncounted, aiming for busy, 0s in
      died of SIGSEGV before it was signaled
      | ready
      repeat: ...

## Limits

**With `--from`, don't give the service an absolute path to its data.** If it exits in the first run,
the tester's message says to "give it absolute paths". That's only meant for files outside the
prepared folder. An absolute path into that folder has the service work on your original.

**Readiness**
- `--ready output:` matches its text anywhere, so `output:ready` also matches "already". A service
  that prints that word too soon is counted as idle while it's still starting.
- `--ready port:` never sees a service that hides its descriptors from you, as one does that turns off
  `PR_SET_DUMPABLE`.
- The tester looks every few milliseconds, so it doesn't see a file or a port that comes and goes
  between two looks.

**The moments**
- The startup and the job are each timed just once. If they vary in length, the later part of a long
  one goes untried, and a short one may be over before its moment. A slow first run, as of a service
  that compiles itself, can leave most of the usual startup untried. Add rounds for closer moments, or
  choose your own with `--trial`.
- The service has an instant between the evidence and the signal in which to move on to another phase.
  On a crowded machine, or with `--ready port:`, that can be a few milliseconds.
- Between readiness and the signal, the tester may take as little as about 100 MB of output a second.
  A service or a work command that prints more is slowed, so a service that does nothing but print
  can count as idle.
- The clock runs on while the tester is suspended, so a Ctrl-Z can make an exit look slow.

**Telling idle from busy.** Name a busy file if any of these matters.
- A single request of 20 ms or less may be missed. A loop that starts a new process for each request
  may never be caught either, if those last only a millisecond or so.
- With very quick requests, the signal may land just after the answer. A Node server with no handler
  "finished" 16 of 30 such trials, so a repeat command may take several tries.
- Two just-opened sockets are evidence of a quick request, though the tester can't see that they lead
  to each other.
- An open connection counts as busy even between requests, as an idle keep-alive one does.
- /proc doesn't name the peer of a Unix socket. So anyone's newly accepted connection counts while the
  work command holds any Unix socket, as Python's asyncio does.
- A service that begins to compute by itself while the work command runs counts as busy, even if the
  work never reached it.
- A child that nobody waits for adds to the load only while it's seen, in steps of 10 ms. So a service
  that runs a stream of shorter ones can count as idle.

**The work command**
- Its pauses make calls such as `epoll_wait` fail with EINTR, as after Ctrl-Z. A work command that
  doesn't retry after EINTR can leave busy untested, or get a sound service a C.
- Only its status is judged. A command that just queues a job says nothing of what became of it, so it
  needs a check. An A with unknown work doesn't show that anything was finished.
- The obvious loops give an A to a server that drops its requests. `while curl ...; do :; done`
  succeeds however its last request ended, and `while :; do curl ...; done` has to be killed, so its
  work is unknown. Use the loop under [The work](#the-work).
- It's still running during `--linger`, so a file that it removes then isn't found as a stray file.

**Handlers and crashes**
- The tester can't tell your handler from a runtime's own. Node, Go and Java each install one that just
  ends the process. Any handler counts, even one that lets a second signal kill the service in the
  middle of its work. So such a service is caught only if the work command or the check then fails.
- The same goes for a service in `sigwait`. The tester can't see which signals it awaits, so one that
  left the stop signal out isn't marked down for dying under load.
- Only the main process's ending is graded, so a child that crashes on the way out goes unnoticed. If
  a wrapper script reports a crash as status 139 after the signal, that's a C in a counted trial, and
  no fault in an uncounted run.

**What's left behind**
- Stray files are looked for only in the service's folder, so one that it leaves in /tmp isn't found.
  Java ignores `$TMPDIR`, and puts its temporary files there.
- A lock isn't seen if its process hides its descriptors from you, if it's held only through a memory
  mapping, or if it's on a path of over 4,095 bytes.
- A `--keep` that matches a great many links is slow. With 50,000, it adds about 80 s to each trial.
  Keeping the folder that holds both them and their targets doesn't.
- If the work command changes a tree that's over about 64 folders deep while the files are being
  listed, the tester may stop with code 2.
- The service's processes can outlive the tester in one known case, which is if the tester already had
  a child when it started, as after a shell's `exec`. If the service then sends SIGKILL to its own
  parent, they can be left running and go unreported, even ones that it started seconds before.

**The prepared folder**
- A copied path is never a stray file, so an old pid file that the service rewrites and leaves behind
  isn't reported. Use `--check` to judge what became of a copied file.
- Owners and times aren't copied. The files get new times in the order of their names, so a service
  that compares them may take an `index` to be older than its `table`.
- A sparse file is read in full for every launch, which takes about 35 s for one of 100 GB.

## What's proved, and what's only tested

The proofs are about what the tester decides from what it has seen, and the order of its steps. Every
rule below also rests on three jobs that are only tested:

- The tester reads your options, runs your commands, and sends the right signal at the right time.
- It reads from Linux whether a process is still running, how it ended and how long it took.
- It prints the grades, counts and faults in the report. The exit code doesn't depend on that.

`stet prove` checks the proofs, and `stet test --scripts` runs the tests. The scripts in test/ run the
tester on real processes, and need Python, curl and util-linux. slow/trees.sh, which tries very large
trees of files, is run by hand.

**Grades.** These rules are proved:
- A trial's grade is that of its worst fault. It's never an A if a stray file, a lock or a survivor
  was found, or if the exit was slow or had a bad status. A service that had to be killed gets an F.
- Every phase is planned with one signal and with two, as many times as there are rounds. Each trial
  is recorded once, as counted or as untested. An attempt that counts is never dropped or tried again.
- A phase's grade is that of its worst counted trial, and it has no grade without one. The exit code
  isn't 0 if any counted trial got less than an A, or if a phase was only ever missed.
- If the service had to be killed in any run, or the tester gave up waiting for it to get ready, the
  exit code isn't 0. If an uncounted run failed, as [The grades](#the-grades) describes, the exit code
  isn't 0 either, and any report's overall grade is an F.
- If any of a trial's uncounted attempts failed, just one of those is recorded, with its own delay. No
  such failure is recorded unless a run failed.

It's only tested that the recorded attempt is the first that failed, and that a second signal arrives
separately from the first. So are timing a job, placing the moments, deciding when to give up waiting,
finding the files, locks and survivors, and telling whether the service had a handler.

**The work and the data.** These rules are proved:
- A trial whose work was dropped never gets an A, and one whose check didn't pass gets an F. Either
  way, the exit code isn't 0.
- Work is called finished or dropped only if its command was seen running after the signal was sent,
  and was then seen to end without being killed by the tester. It's finished if its status was 0, and
  otherwise dropped.
- With `--check`, every counted trial is checked, once. The service's survivors are killed and its
  files are listed before the wait for the work, and the check comes after that.

The lengths of those two waits, and the check's folder and variables, are only tested. So is the rule
that an uncounted run has no wait for the work and no check. It's also only tested that the tester
keeps up with a command's output, and doesn't keep a core busy while there's none.

**Evidence.** These rules are proved:
- A counted trial's first signal is sent only if the latest look had evidence of the phase. A running
  work command is never evidence by itself. The load is measured before that look.
- The only signals that the tester aims at the service's main process are the stop signals and
  SIGKILL. The only processes that it pauses are those on the work command's list.
- A service that was ever seen to be ready isn't counted as starting, even if its sign has gone since.
  It's counted as idle only before it's given work, and as busy only after.

Reading the output, files and sockets, and measuring the load, are only tested.

**Lasting data.** These rules are proved:
- A path that `--keep` names or matches, and anything below it, is never called a stray file.
- Every other path that was found is called one, unless it came from the prepared folder, is a folder
  above lasting data, or is reached from a `--keep` through links.

Matching a pattern, following a link and sparing the folders above lasting data are only tested.

**The prepared folder.** These rules are proved:
- With `--from`, each run launches the service at most once, and only after the copy into that run's
  folder has succeeded.
- A path that was recorded as copied is never called a stray file in that run, and the service isn't
  launched if its `--ready` file is one of those paths.

It's only tested that each run's folder is new, that the copy and its record are complete and exact,
that the copying takes none of the service's time, that the right folders are refused, and that the
original is left unchanged. So is the rule that a copied file isn't taken for the ready or the busy
file when it's reached through a link or a folder that has been moved.

**Strangers.** The tester must never signal a process that your commands didn't start. This is proved:
- It signals a process that it found in /proc only if that's a command's main process or is on its
  list of descendants. It names the process by its number and its start time together, so a later one
  with the same number isn't taken for it.

It's only tested that no stranger gets on that list. The test with real strangers is skipped on a
machine with over 131,072 process numbers, or if other programs keep taking the ones that it wants.
It's also only tested that no stranger is reached by the last resort, which is to kill a command's
whole process group and any orphans that the tester has adopted.

**Clearing up.** Nothing that a trial started should outlive the tester. These rules are proved:
- Once the service is launched, its run ends with killing what's left of it and of the work command,
  even after an error or an interruption. That succeeds only if a last look finds none of their
  processes running. A check that was started is cleared away likewise.
- Every run, counted or not, waits for the service's children, unless there's an error or an
  interruption.

The length of that wait is only tested, and so is what happens if the tester itself is killed. That
nothing is really left afterward is only tested too, and [Limits](#limits) gives one known gap in it.

**Repeating a failure.** This is proved:
- For each failure, counted or not, the printed report has the command that's built from its trial,
  with its second signal, and from your options.

It's only tested that the command spells those out properly, that running it in a shell repeats the
failure, and that a failure in the first run or the timing run gets the right trial's command.
