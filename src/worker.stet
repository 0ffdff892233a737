// Runs the author's work command, and follows its processes and its connections to the service.
import ./connections { Tracker }
import ./evidence { Look, Work }
import ./family { Family }
import ./grading { WorkEnding }
import ./job { Job }
import ./options { Options }
import ./proc { Stat }
import ./scratch { Scratch }

pub type Worker {
  pub job: Job,
  pub readonly look_before: Look,  // how the service was just before the command started
  tracker: Tracker?,               // none if there's a busy file, which is then the only evidence
}

// Here and below, `server` is the service's processes.
pub fn Worker.start(
  options: Options,
  scratch: Scratch,
  server: [Stat],
  look_before: Look,
) -> Worker {
  command = options.work else panic("a busy trial isn't attempted without work")
  tracker: Tracker? = if options.busy_file is none { Tracker.new(server) } else { none }
  Worker { job: Job.start_shell(command, scratch), look_before, tracker }
}

// Finds the command's processes and connections. This is the slow part of a look.
pub fn Worker.follow(edit self, server: [Stat]) {
  claim before Family.pause(paused) { paused.founder == old @job.family.founder }

  edit clients = @job.family
  clients.refresh()
  edit tracker = @tracker else return
  if not connections.holds_any(clients.members) { return }

  // Otherwise a quick request's socket would be gone before it could be identified.
  needs_pause = not tracker.has_called
  if needs_pause { clients.pause() }
  tracker.identify(server, clients.members)
  if needs_pause { clients.resume() }

  // A loop of requests may have moved on to another process.
  clients.refresh()
}

pub fn Worker.look(edit self, server: [Stat]) -> Work {
  // A change is measured from how the service really was before the work.
  claim if succeeds {
    result.load_before == old @look_before.load
      and result.busy_file_before == old @look_before.busy_file
      and (not result.is_connected or Tracker.observe returned some(_))
  }

  _ = @job.read_output()  // If it has just ended, this says why.
  is_connected =
    edit @tracker is some(tracker) and tracker.observe(server, @job.family.members) is not none

  // A scan of /proc can find nobody if a process hands over to its child just then, so only the
  // keeper can say that the work is over.
  is_running = not @job.family.living().is_empty()
  Work {
    is_running,
    is_over: not is_running and @job.has_ended(),
    is_connected,
    load_before: @look_before.load,
    busy_file_before: @look_before.busy_file,
  }
}

// Gives the command up to `limit` to end, and then kills whatever is left of it.
pub fn Worker.finish(edit self, limit: Duration, outlasted_signal: Bool) -> WorkEnding {
  exit = @job.finish(limit)
  WorkEnding { outlasted_signal, exit, last_output: @job.output.last_lines() }
}
