# Notes

## Open questions
- The spec doesn't say who gets the signal. It goes to the service's main process alone, as with
  `docker stop`, so passing it on to children is the service's job.
- The spec doesn't say what counts as a good exit status. Status 0, death by the signal that was
  sent, and 128 plus that signal's number all pass. Dying of it under load with no handler doesn't.
- Stray files are looked for only in the scratch folder, which is also the service's TMPDIR.

## Rules that must always hold
1. The tester never signals a process that my service or my work command didn't start, even one
   that has inherited the number of one that they did.
2. A trial counts toward a phase only when the evidence shows that my service was in it. A phase
   with no such trial is untested, and never passed.
3. Files that I declared as lasting data are never called litter.
4. A service that hangs, crashes, or leaves a file, a lock or a process behind never gets an A, and
   a good trial never hides a bad one.
5. Nothing that a trial started is still running when the tester ends, even if it started a session
   of its own.
6. Every failure comes with a command that repeats its trial.
