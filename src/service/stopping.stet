// Tells the service to stop, waits for it, and kills what's left.
part of service

// Sends the signal that tells it to stop, and returns whether it was still there to get it.
pub fn Service.tell_to_stop(self) -> Bool { @job.family.signal_founder(@options.signal.kind) }

pub fn Service.has_yet_to_take_signal(self) -> Bool {
  @job.family.living_founder() is some(main)
    and proc.is_pending(main.id.pid, @options.signal.kind.number)
}

// Gives its children their time to exit, once its main process is gone.
pub fn Service.wait_for_children(edit self) {
  deadline = @age() + @options.linger
  while not @job.has_ended() and @age() < deadline { @wait(poll_interval) }
}

// Kills whatever the service has left running, and returns how its main process ended.
pub fn Service.clear_away(edit self) -> Exit {
  claim before Job.sweep(swept) { identical(swept, old @job) }
  claim if succeeds { last Job.sweep returned some(ending) and result == ending }

  exit = @job.sweep() else panic("nothing has swept the service yet")
  job.kill_strays()
  exit
}

// Stops a run that counts toward no phase. It gets as long as a counted one, since killing it or
// its children could leave something outside its folder that would spoil the next trial.
pub fn Service.dismiss(edit self, has_stalled: Bool = false) -> Dismissal {
  claim if succeeds { (result.stalled_for is not none) == has_stalled }
  claim if succeeds { result.was_signaled == Service.tell_to_stop returned true }
  claim if succeeds { result.signal == @options.signal.kind.number }

  // A service that had to be killed has hung, and any other is judged on how it really ended.
  claim if succeeds and Service.kill_main called { result.exit == :hung }
  claim if succeeds and Service.kill_main never called {
    last Job.sweep returned some(ending) and result.exit == ending
  }

  was_signaled = @tell_to_stop()
  has_hung = was_signaled and not @wait_for_exit(@options.grace)
  if has_hung { @kill_main() }
  @stop_work()
  @wait_for_children()
  exit = @job.sweep() else panic("nothing has swept the service yet")
  Dismissal {
    signal: u8(@options.signal.kind.number),
    grace: @options.grace,
    was_signaled,
    stalled_for: if has_stalled { @options.patience } else { none },
    exit: if has_hung { :hung } else { exit },
    last_output: @job.output.last_lines(),
  }
}

// Kills the main process alone, as a supervisor would once the grace period is over.
pub fn Service.kill_main(edit self) {
  if @job.family.signal_founder(:kill) { _ = @wait_for_exit(job.kill_wait) }
}
