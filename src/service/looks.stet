// What the tester can see of a running service: its sign of being ready, its load and its work.
part of service

// Whether it has ever shown its sign of being ready.
pub fn Service.has_been_ready(edit self) -> Bool {
  claim if succeeds { result == @was_ready }
  claim if succeeds and not old @was_ready {
    match @options.ready {
      :output(_) => Job.read_output called and result == @job.output.has_awaited
      :file(path) => last Copies.finds_ready_file(_, _, sought) returned found
        and sought == path
        and result == found
      :tcp_port(number) =>
        last Service.listens_on(_, sought) returned found and sought == number and result == found
    }
  }

  _ = @job.read_output()
  if not @was_ready {
    @was_ready = match @options.ready {
      :output(_) => @job.output.has_awaited
      :file(path) => @copies.finds_ready_file(@scratch, path)
      :tcp_port(number) => @listens_on(number)
    }
  }

  @was_ready
}

// Another program that listens on the same port doesn't count.
fn Service.listens_on(edit self, port: Int) -> Bool {
  @job.family.refresh()
  connections.listens_on(@job.family.members, port)
}

// What a look is for. The very quickest requests are only seen if the work command is held still in
// the middle of one, and it has to be held for the signal too.
pub table Purpose | pauses_work: Bool | reads_stance: Bool {
  watch           | false             | false
  catch_request   | true              | false
  signal          | true              | true
}

// The main process and its threads at one moment, which say how it would take a signal.
pub data Stance { main: proc.Stat, threads: List<proc.Stat> }

// Every look is taken here. All that's slow comes before it, so that it's still true when `use`
// gets it. There's no stance unless the purpose calls for one and the main process is still there.
pub fn Service.with_look<T: Owned, E>(
  edit self,
  purpose: Purpose,
  use: fn(Service, Look, take Stance?) -> T fails E,
) -> T {
  load = @survey()
  stance = if purpose.reads_stance { @stance() } else { none }
  if purpose.pauses_work { @pause_work() }
  look = @look(load)
  outcome = use(self, look, stance)
  if purpose.pauses_work { @resume_work() }
  outcome
}

// Does the slow part of a look ahead of it, and returns the load.
fn Service.survey(edit self) -> Load {
  load = @measure_load()
  if edit @worker is some(worker) { worker.follow(@job.family.members) }
  load
}

// Measures the load of all its processes.
fn Service.measure_load(edit self) -> Load {
  if not @has_been_ready() { return :unclear }
  @job.family.refresh()
  var cpu_time = 0s
  for member in @job.family.members { cpu_time += member.cpu_time }
  is_runnable = @job.family.members.any(member => {
    proc.threads(member.id.pid).any(thread => thread.state == 'R')
  })

  @meter.measure(@age(), cpu_time, is_runnable)
}

// Returns none if the main process has exited.
fn Service.stance(self) -> Stance? {
  main = try @job.family.living_founder()
  Stance { main, threads: proc.threads_with_waits(main.id.pid) }
}

// Holds the work command still until `resume_work`, so that it can neither end nor hang up. The
// service itself is never paused, since that would break some of its waits, and give the signal to
// whichever of its threads woke first.
fn Service.pause_work(self) {
  claim before Family.pause(paused) {
    @worker is some(worker) and identical(paused, worker.job.family)
  }

  if @worker is some(worker) { worker.job.family.pause() }
}

fn Service.resume_work(self) {
  claim before Family.resume(resumed) {
    @worker is some(worker) and identical(resumed, worker.job.family)
  }

  if @worker is some(worker) { worker.job.family.resume() }
}

// This is quick, so that what it sees is still true an instant later.
fn Service.look(edit self, load: Load) -> Look {
  claim if succeeds {
    Service.has_been_ready called and result.has_been_ready == @was_ready
  }

  claim if succeeds {
    result.load == load and (result.work is not none) == @has_had_work()
  }

  claim if succeeds and result.busy_file is :present {
    @options.busy_file is some(path) and Copies.look_at_busy_file(_, _, path) returned :present
  }

  work: Work? = if edit @worker is some(worker) { worker.look(@job.family.members) } else { none }
  busy_file: BusyFile = match @options.busy_file {
    none => :undeclared
    some(path) => @copies.look_at_busy_file(@scratch, path)
  }

  Look { has_been_ready: @has_been_ready(), load, busy_file, work }
}
