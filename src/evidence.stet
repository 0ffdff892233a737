// Decides from what the tester can see whether a service is starting, idle or busy.
import ./grading { Phase }

// How much a service is using the processor.
pub type Load = quiet | working | unclear

// The state of the file that the service keeps while it's busy, if its author has named one. A
// `copied` one came from the prepared folder, so it shows neither work nor rest.
pub type BusyFile = undeclared | absent | present | copied

// What the tester sees at one moment.
pub data Look {
  has_been_ready: Bool,
  load: Load = :unclear,
  busy_file: BusyFile = :undeclared,
  work: Work? = none,  // none until the work command has been started
}

pub data Work {
  is_running: Bool,            // whether any of its processes was seen
  is_over: Bool = false,       // whether they're all known to be gone
  is_connected: Bool = false,  // whether the service holds a connection from it
  load_before: Load,
  busy_file_before: BusyFile,
}

pub table Evidence | phase: Phase | description: Str {
  not_ready        | :startup     | "it wasn't ready yet"
  at_rest          | :idle        | "it was ready and quiet, and had been given no work"
  busy_file        | :busy        | "its busy file had appeared"
  connection       | :busy        | "it held a connection from the work command"
  processor        | :busy        | "it had been quiet, and was computing while the work command ran"
}

// Returns the evidence for the phase that the service is in, or none if it can't be told.
pub fn Look.evidence(self) -> Evidence? {
  claim (result == :not_ready) == not @has_been_ready
  claim (result == :at_rest)
    == (@has_been_ready
      and @work is none
      and @load is :quiet
      and @busy_file is :undeclared | :absent)

  // Starting the work command is never enough: the service itself has to show a change.
  claim if result is some(found) and found.phase is :busy {
    @has_been_ready
      and @work is some(work)
      and ((@busy_file is :present and work.busy_file_before is :absent)
        or (work.is_running and work.is_connected)
        or (work.is_running and @load is :working and work.load_before is :quiet))
  }

  if not @has_been_ready { return :not_ready }
  work = @work else {
    return if @load is :quiet and @busy_file is :undeclared | :absent { :at_rest } else { none }
  }

  // An author who names a busy file knows better than the guesses below.
  if @busy_file is not :undeclared {
    return if @busy_file is :present and work.busy_file_before is :absent {
      :busy_file
    } else {
      none
    }
  }

  if not work.is_running { return none }
  if work.is_connected { return :connection }
  if @load is :working and work.load_before is :quiet { :processor } else { none }
}

pub fn Look.evidence_for(self, phase: Phase) -> Evidence? {
  claim if result is some(found) { found.phase == phase and @evidence() == found }
  claim if @evidence() is some(found) and found.phase == phase { result == found }

  found = try @evidence()
  if found.phase == phase { found } else { none }
}

// Processor time is counted in steps of 10 ms, so a shorter window would be mostly noise.
const load_window = 200ms

data Sample { age: Duration, cpu_time: Duration }

// Measures a service's load over the latest window.
pub type Meter { samples: Deque<Sample> = Deque() }

pub fn Meter.new() -> Meter { Meter {} }

// Takes the service's age and its total processor time. `is_runnable` says whether any of its
// threads wants the processor right now, without which a burst that's over would count as work, and
// a service that a crowded machine is starving would count as quiet.
pub fn Meter.measure(edit self, age: Duration, cpu_time: Duration, is_runnable: Bool) -> Load {
  @samples.push_back(Sample { age, cpu_time })
  while @samples.get(1) is some(second) and age - second.age >= load_window {
    _ = @samples.pop_front()
  }

  elapsed = age - @samples[0].age
  used = cpu_time - @samples[0].cpu_time

  // The total falls when a process exits and takes its time with it.
  if elapsed < load_window or used < 0s { return :unclear }
  if @time_seen() <= elapsed / 10 and not is_runnable { return :quiet }
  if used >= elapsed / 4 and is_runnable { :working } else { :unclear }
}

// The processor time that was seen to be used in the window, even by processes that have since
// exited with nobody to wait for them.
fn Meter.time_seen(self) -> Duration {
  var seen = 0s
  for at in 1..@samples.size {
    seen += max(@samples[at].cpu_time - @samples[at - 1].cpu_time, 0s)
  }

  seen
}
