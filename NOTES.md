# Notes

## Rules that must always hold
1. The tester never signals a process that my service, my work command or my check didn't start,
   even one that has inherited the number of one that they did.
2. A trial counts toward a phase only when the evidence shows that my service was in it. A phase
   with no such trial is untested, and never passed.
3. Files that I declared as lasting data are never called litter.
4. A service that hangs, crashes, or leaves a file, a lock or a process behind never gets an A, and
   a good trial never hides a bad one. If it crashed or hung in any run, counted or not, while
   starting or stopping, I never get exit code 0 or an overall A. A file, a lock or a process is held
   against it only in a counted run.
5. Nothing that a trial started is still running when the tester ends, even if it started a session
   of its own.
6. Every failure comes with a command that repeats it.
7. A trial whose work was dropped, or whose check didn't pass, never gets an A, and I never get exit
   code 0.
8. Work is called finished or dropped only if its command ended by itself after the signal.
9. With `--check`, no counted trial goes unchecked.
10. With `--from`, every run gets a fresh copy of its own, and the tester never changes my prepared
    folder.
11. My service is never failed for a hang that the tester caused, nor counted as ready or busy on
    evidence that the tester caused.

## Other rules
- If the service doesn't get ready in the first run, or exits by itself, the tester stops with code 2
  and no report.
- The job is timed just once, straight after the first run, and not at all with `--trial` or one round.
  It can't be timed if the service never shows that it's busy, or exits before the job ends.
- Without a busy file, the job ends with the work command's own process. If that had ended before the
  first evidence of busy, it ends with the last of the processes that it started.
- If SIGTERM is to be sent and the tester was started with it ignored, it stops with code 2.
- A signal that all the service's threads are blocking counts as handled. If SIGCHLD is blocked too,
  as it is for an instant around a new thread or process, that's so only if the service then sleeps
  or computes for 50 ms before it dies. A second signal waits until that's known.
- An uncounted run is sent the signal once, even if its trial has a second, and is given its grace
  period before it's killed. Its children get their `--linger`.
- A main process has ended once Linux has finished with it. One that's still on its way out when the
  signal is sent counts as signaled, so a bad status doesn't fail its run if that's uncounted.
- Failures in uncounted runs are listed before those in counted ones. With an untested phase, the
  `Overall:` line reads "incomplete, at best F, with busy untested", as it does for a counted F.
- A moment isn't retried if a wait for it used up `--patience`. A moment from `--trial` is retried
  with the same delay.
- A startup trial whose delay is longer than `--patience` is waiting for the service too, so it fails
  as an uncounted run if the service isn't ready by then.
- A run that didn't get ready, and then hung or crashed when it was stopped, is listed with both faults.
- If the service exits before its second signal is due, the trial still counts for its phase, and is
  left out of the report's "twice" column.
- A phase is graded on the trials that hit it. Its missed ones are listed, and don't lower it.
- Without `--work`, the busy phase is untested.
- A child that nobody waits for adds to the load only while it's seen, in steps of 10 ms. So a
  service that runs a stream of shorter ones can count as idle.
- Without a busy file, the work command is paused briefly many times until the service is caught at
  work. A loop that starts a new process for each request may never be caught, if those last only a
  millisecond or so.
- Children get `--linger` (500ms) to exit after the main process, and then count as survivors.
- In an uncounted run, the work command is killed when the service's main process exits.
- The waits for the work and the check each end with that command's own process. What it left in the
  background is killed then, and doesn't get the rest of the time.
- The work command has outlasted the signal if its own process is there just after that's sent. It's
  paused until then. One that's on its way out at that instant has outlasted it.
- Stray files are listed once the service and its survivors are gone. A file that the work command
  has put in the scratch folder by then is litter like any other. If it changes a tree that's over
  about 64 folders deep while that's being listed, the tester may stop with code 2.
- The check finds each folder with the permissions that the service left on it.
- A lock is an flock or fcntl lock that a survivor holds, on any file. A lock file that's merely
  left on disk is litter. The descriptors of a process that hides them from this user aren't seen,
  nor is a lock that's held only through a memory mapping, or on a path of over 4,095 bytes.
- A `--keep` pattern starts at the top of the scratch folder. The folders above lasting data aren't
  litter, but what else is in them is.
- A `--keep` that names a symbolic link, or goes through one, also keeps what that leads to. `**`
  doesn't go through links, and one that's merely inside a kept folder keeps nothing else.
- The prepared folder is read anew for each run. It may itself be named through a link. It can't be
  used if the scratch folders would be made inside it, since that would change it.
- A copy has all twelve bits of each mode, whatever the umask. It belongs to whoever runs the tester,
  and has new times and none of the original's ACLs or attributes. Hard links become separate files.
- A copied path isn't a stray file even if the service has put something of another kind there.
- A busy file that came from the prepared folder is no evidence of work, even if the service reaches
  it by moving its folder or linking to that. Until the service removes it, neither idle nor busy
  trials count.
- A copied file that the service itself renames to the ready or the busy file is the service's own
  sign. So is a link to a copied folder, and a busy file that's a link to a copied file.
- A failure lists five names of each kind and counts the rest, and quotes the last three lines of
  the service's output. There a tab is printed as a tab, and other control characters are replaced.
- Scratch folders are removed, lasting data and all. A tester that gets SIGKILL or SIGQUIT leaves
  its folder. If the service puts a file or a link in its folder's place, that's left, and the
  tester stops with code 2.
- The clock runs on while the tester is suspended, so a Ctrl-Z can make an exit look slow.
- An interrupted tester clears up, prints no report and ends by that signal.
- If a process can't be killed within 10 seconds, the tester says so and stops with code 2.
