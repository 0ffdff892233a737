const running = Work { is_running: true, load_before: :quiet, busy_file_before: :undeclared }

fn ready(load: Load, work: Work? = none, busy_file: BusyFile = :undeclared) -> Evidence? {
  Look { has_been_ready: true, load, busy_file, work }.evidence()
}

test "a service is idle only while it's quiet and has had no work" {
  expect ready(:quiet) == :at_rest
  expect ready(each(:working, :unclear)) is none
  expect ready(:quiet, busy_file: each(:present, :copied)) is none
  expect ready(:quiet, running) is none
}

test "a connection or a load counts only while the work command runs" {
  expect ready(:quiet, Work { ..running, is_connected: true }) == :connection
  expect ready(:working, running) == :processor
  expect ready(:working, Work { ..running, is_running: false, is_connected: true }) is none
}

test "a service that was spinning anyway isn't busy" {
  expect ready(:working, Work { ..running, load_before: each(:working, :unclear) }) is none
}

test "a declared busy file is the only evidence, and may outlast the work command" {
  work = Work { ..running, is_connected: true, busy_file_before: :absent }
  expect ready(:working, work, each(:absent, :copied)) is none
  expect ready(:quiet, Work { ..work, is_running: false }, :present) == :busy_file
  expect ready(:quiet, Work { ..work, busy_file_before: :present }, :present) is none
}

// Takes the total processor time in milliseconds, as sampled every 100 ms.
fn load_after(totals: [Int], is_runnable: Bool) -> Load {
  var meter = Meter.new(), load = Load.unclear
  for index, total in totals {
    load = meter.measure(100ms * index, 1ms * total, is_runnable)
  }

  load
}

test load_after {
  [0, 0, 10], true               => :unclear
  [0, 0], false                  => :unclear
  [0, 10, 20], false             => :quiet
  [0, 20, 30], true              => :unclear
  [0, 20, 50], true              => :working
  [0, 100, 150], false           => :unclear
  [0, 100, 200, 200, 200], false => :quiet
  [90, 90, 0], false             => :unclear
}

// What happens in 50 ms, to a service that has one child at a time.
type Millis = Int where 0 <= it <= 50
type Step = child_computes(Millis) | child_exits(is_waited_for: Bool)

test "a load is never reported that the service didn't really have" (steps: List<Step>) {
  var meter = Meter.new(), parent_ms = 0, child_ms = 0, used_ms = List<Int>(), is_time_lost = false
  _ = meter.measure(0s, 0s, false)
  is_runnable = each(true, false)
  for step in steps {
    match step {
      :child_computes(ms) => child_ms += ms
      :child_exits(is_waited_for) => {
        if is_waited_for { parent_ms += child_ms } else { is_time_lost = true }
        child_ms = 0
      }
    }

    used_ms.push(if step is :child_computes(ms) { ms } else { 0 })
    load = meter.measure(50ms * used_ms.size, 1ms * (parent_ms + child_ms), is_runnable)
    percent = F64(used_ms.last_items(4).sum()) / 2.0
    real_load: Load = if used_ms.size < 4 {
      :unclear
    } else if is_runnable {
      if percent >= 25.0 { :working } else { :unclear }
    } else {
      if percent <= 10.0 { :quiet } else { :unclear }
    }

    expect load == real_load or (is_time_lost and load == :unclear)
  }
}
