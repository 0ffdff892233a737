// Waits for the service to get ready, and to reach a phase. A wait that's in vain fails with the
// reason for the miss.
import ./card { MissReason }
import ./evidence { Look }
import ./grading { Phase }
import ./service { Purpose, Service, poll_interval }

// Brings the service to the first evidence of the phase.
pub fn reach(edit service: Service, phase: Phase) {
  if phase is :startup { fail_if_stalled(edit service) } else { wait_until_ready(edit service) }
  if phase is :busy { start_work(edit service) }
  _ = wait_for(edit service, phase, service.age() + service.options.patience)
}

pub fn wait_until_ready(edit service: Service) {
  while not service.has_been_ready() {
    fail_if_exited(service)
    fail_if_stalled(edit service)
    service.wait(poll_interval)
  }
}

// The service gets to settle first, so that a change in it can be put down to the work. One that
// never does can still be seen to be busy, though not by its load.
fn start_work(edit service: Service) {
  deadline = service.age() + service.options.patience
  look = wait_for(edit service, :idle, deadline) catch MissReason.never_seen {
    look_now(edit service)
  }

  service.start_work(look)
}

// Waits for a look with evidence of the phase, until the service's age reaches `deadline`.
fn wait_for(edit service: Service, phase: Phase, deadline: Duration) -> Look {
  seeks_connection = phase is :busy and service.options.busy_file is none
  loop {
    look = look_now(edit service, if seeks_connection { :catch_request } else { :watch })
    if look.evidence_for(phase) is not none { return look }
    fail_if_over(look, phase, was_seen: false)
    if service.age() >= deadline { fail MissReason.never_seen }
    service.wait_to_look(poll_interval)
  }
}

// Fails if the service has exited, and there's nothing to look at.
pub fn look_now(edit service: Service, purpose: Purpose = :watch) -> Look {
  fail_if_exited(service)
  service.with_look(purpose, (_, look, _) => look)
}

fn fail_if_exited(service: Service) {
  if not service.is_running() { fail MissReason.exited }
}

// Fails if the patience has run out, and the service still isn't ready. The clock is read first, so
// that a tester that was held up doesn't blame the service.
pub fn fail_if_stalled(edit service: Service) {
  if service.age() < service.options.patience or service.has_been_ready() { return }
  fail_if_exited(service)
  fail MissReason.never_ready
}

// Fails if this look shows that it's too late to catch the service in the phase.
pub fn fail_if_over(look: Look, phase: Phase, was_seen: Bool) {
  if phase is :startup and look.has_been_ready { fail MissReason.already_ready }
  if look.work is some(work) and work.is_over {
    // A command that only queues a job may end before the busy file appears.
    is_over = look.busy_file is :undeclared or (look.busy_file is :absent and was_seen)
    if is_over { fail MissReason.work_ended }
  }
}
