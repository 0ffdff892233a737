const running = Work { is_running: true, load_before: :quiet, busy_file_before: :undeclared }

fn ready(load: Load, work: Work? = none, busy_file: BusyFile = :undeclared) -> Evidence? {
  Look { has_been_ready: true, load, busy_file, work }.evidence()
}

test "a service is idle only while it's quiet and has had no work" {
  expect ready(:quiet) == :at_rest
  expect ready(each(:working, :unclear)) is none
  expect ready(:quiet, busy_file: :present) is none
  expect ready(:quiet, running) is none
}

test "a connection or a load counts only while the work command runs" {
  expect ready(:quiet, Work { ..running, is_connected: true }) == :connection
  expect ready(:working, running) == :processor
  expect ready(:working, Work { ..running, is_running: false, is_connected: true }) is none
}

test "a service that was spinning anyway isn't busy" {
  expect ready(:working, Work { ..running, load_before: each(:working, :unclear) }) is none
}

test "a declared busy file is the only evidence, and may outlast the work command" {
  work = Work { ..running, is_connected: true, busy_file_before: :absent }
  expect ready(:working, work, :absent) is none
  expect ready(:quiet, Work { ..work, is_running: false }, :present) == :busy_file
  expect ready(:quiet, Work { ..work, busy_file_before: :present }, :present) is none
}

// Takes the total processor time in milliseconds, as sampled every 100 ms.
fn load_after(totals: [Int], is_runnable: Bool) -> Load {
  var meter = Meter.new(), load = Load.unclear
  for index, total in totals {
    load = meter.measure(100ms * index, 1ms * total, is_runnable)
  }

  load
}

test load_after {
  [0, 0, 10], true               => :unclear
  [0, 0], false                  => :unclear
  [0, 10, 20], false             => :quiet
  [0, 20, 30], true              => :unclear
  [0, 20, 50], true              => :working
  [0, 100, 150], false           => :unclear
  [0, 100, 200, 200, 200], false => :quiet
  [90, 90, 0], false             => :unclear
}
