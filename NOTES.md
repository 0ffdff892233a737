# Notes

## Open question
Should a ready service that prints without end count as idle? It does, but only because the tester
reads its output slowly until the signal. Reading it promptly there too would be simpler, and would
leave that service's idle phase untested.

## Rules that must always hold
1. The tester never signals a process that my service, my work command or my check didn't start,
   even one that has inherited the number of one that they did.
2. A trial counts toward a phase only when the evidence shows that my service was in it, and my service
   is never counted as ready or busy on evidence that the tester caused. A phase with no such trial is
   untested, and never passed.
3. Files that I declared as lasting data are never called litter.
4. A trial in which my service hangs, crashes, drops its work, doesn't pass its check, or leaves a
   file, a lock or a process behind never gets an A. A good trial never hides a bad one, so then I
   never get exit code 0 or an overall A. A crash or a hang counts in any run, counted or not, while
   starting or stopping. The rest are held against it only in a counted run.
5. My service is never failed for a hang that the tester caused.
6. Nothing that a trial started is still running when the tester ends, even if it started a session
   of its own.
7. Every failure comes with a command that repeats it.
8. Work is called finished or dropped only if its command ended by itself after the signal.
9. With `--check`, no counted trial goes unchecked.
10. With `--from`, every run gets a fresh copy of its own, and the tester never changes my prepared
    folder.

## Other rules
These are the ones that neither SPEC.md nor README.md gives.

**Runs and moments**
- There's no timing run with `--trial`, with one round or without `--work`. A job can't be timed if
  the service never shows that it's busy, or exits before the job ends.
- Without a busy file, a job ends with the work command's own process. If that had ended before the
  first evidence of busy, it ends with the last of the processes that it started.
- A moment from `--trial` is retried with the same delay. No moment is retried if a wait for it used
  up `--patience`. A startup trial whose delay is longer than that is such a wait, so it fails as an
  uncounted run if the service isn't ready by then.
- An uncounted run is sent the signal once, even if its trial has a second, and is given its grace
  period before it's killed. Its work command is killed when its main process exits, and its children
  get their `--linger`.

**Signals and endings**
- A signal that all the service's threads are blocking counts as handled. If SIGCHLD is blocked too,
  as it is for an instant around a new thread or process, that's so only if the service then sleeps
  or computes for 50 ms before it dies. A second signal waits until that's known.
- If the service exits before its second signal is due, the trial still counts for its phase.
- A process has ended only once Linux has finished with it. So a main process that's on its way out
  when the signal is sent counts as signaled, and a bad status doesn't fail its run if that's
  uncounted. Likewise the work command has outlasted the signal if its own process is there just
  after that's sent, even on its way out.
- The waits for the work and the check each end with that command's own process. What it left in the
  background is killed then, and doesn't get the rest of the time.

**Files and locks**
- Stray files are listed once the service and its survivors are gone. A file that the work command
  has put in the scratch folder by then is litter like any other. The check then finds each folder
  with the permissions that the service left on it.
- A lock is an flock or fcntl lock that a survivor holds, on any file. A lock file that's merely left
  on disk is litter.
- A `--keep` pattern starts at the top of the scratch folder. The folders above lasting data aren't
  litter, but what else is in them is.
- A `--keep` that names a symbolic link, or goes through one, also keeps what that leads to. `**`
  doesn't go through links, and one that's merely inside a kept folder keeps nothing else.
- Scratch folders are removed, lasting data and all, unless the tester gets SIGKILL or SIGQUIT. If the
  service puts a file or a link in its folder's place, that's left, and the tester stops with code 2.

**The prepared folder**
- It's read anew for each run, and may itself be named through a link.
- A copy has all twelve bits of each mode, whatever the umask. It belongs to whoever runs the tester,
  and has none of the original's ACLs or attributes. Hard links become separate files.
- A copied path isn't a stray file even if the service has put something of another kind there.
- A copied busy file is no evidence of work, even if the service reaches it by moving its folder or
  linking to that. Until the service removes it, neither idle nor busy trials count. But a copied file
  that the service itself renames to the ready or the busy file is the service's own sign. So is a
  link to a copied folder, and a busy file that's a link to a copied file.

**The report**
- Failures in uncounted runs are listed before those in counted ones. A run that didn't get ready, and
  then hung or crashed when it was stopped, is listed with both faults.
- With an untested phase, the `Overall:` line reads "incomplete, at best F, with busy untested",
  whether that F is from a counted run or an uncounted one.
- A failure lists five names of each kind and counts the rest, and quotes the last three lines of
  the service's output. There a tab is printed as a tab, and other control characters are replaced.

**When the tester stops early**
- It stops with code 2 if SIGTERM is to be sent and the tester was started with it ignored, or if a
  process can't be killed within 10 seconds, and it says why.
- An interrupted tester clears up, prints no report and ends by that signal.
