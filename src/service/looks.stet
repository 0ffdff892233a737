// What the tester can see of a running service: its sign of being ready, its load and its work.
part of service

// Whether it has ever shown its sign of being ready.
pub fn Service.has_been_ready(edit self) -> Bool {
  claim if succeeds { result == @was_ready }
  claim if succeeds and not old @was_ready {
    match @options.ready {
      :output(_) => Job.read_output called and result == @job.output.has_awaited
      :file(path) => last Copies.finds_ready_file(_, _, sought) returned found
        and sought == path
        and result == found
      :tcp_port(number) =>
        last Service.listens_on(_, sought) returned found and sought == number and result == found
    }
  }

  _ = @job.read_output()
  if not @was_ready {
    @was_ready = match @options.ready {
      :output(_) => @job.output.has_awaited
      :file(path) => @copies.finds_ready_file(@scratch, path)
      :tcp_port(number) => @listens_on(number)
    }
  }

  @was_ready
}

// Another program that listens on the same port doesn't count.
fn Service.listens_on(edit self, port: Int) -> Bool {
  @job.family.refresh()
  connections.listens_on(@job.family.members, port)
}

// Does the slow part of a look ahead of it, and returns the load.
pub fn Service.survey(edit self) -> Load {
  load = @measure_load()
  if edit @worker is some(worker) { worker.follow(@job.family.members) }
  load
}

// Measures the load of all its processes.
fn Service.measure_load(edit self) -> Load {
  if not @has_been_ready() { return :unclear }
  @job.family.refresh()
  var cpu_time = 0s
  for member in @job.family.members { cpu_time += member.cpu_time }
  is_runnable = @job.family.members.any(member => {
    proc.threads(member.id.pid).any(thread => thread.state == 'R')
  })

  @meter.measure(@age(), cpu_time, is_runnable)
}

// This is quick, so that what it sees is still true an instant later.
pub fn Service.look(edit self, load: Load) -> Look {
  claim if succeeds {
    Service.has_been_ready called and result.has_been_ready == @was_ready
  }

  claim if succeeds {
    result.load == load and (result.work is not none) == @has_had_work()
  }

  claim if succeeds and result.busy_file is :present {
    @options.busy_file is some(path) and Copies.look_at_busy_file(_, _, path) returned :present
  }

  work: Work? = if edit @worker is some(worker) { worker.look(@job.family.members) } else { none }
  busy_file: BusyFile = match @options.busy_file {
    none => :undeclared
    some(path) => @copies.look_at_busy_file(@scratch, path)
  }

  Look { has_been_ready: @has_been_ready(), load, busy_file, work }
}

// The main process and its threads at one moment, which say how it would take a signal.
pub data Stance { main: proc.Stat, threads: List<proc.Stat> }

// Returns none if the main process has exited.
pub fn Service.stance(self) -> Stance? {
  main = try @job.family.living_founder()
  Stance { main, threads: proc.threads_with_waits(main.id.pid) }
}
