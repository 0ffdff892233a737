// Runs a trial: waits for its moment, signals the service, and records how it shuts down.
import ./approach { fail_if_over, fail_if_stalled, look_now, reach }
import ./card { Card, Hit, Miss, MissReason, UncountedFailure }
import ./check
import ./defense
import ./evidence { Evidence }
import ./grading { Dismissal, Exit, Phase, Shutdown }
import ./leftovers
import ./litter
import ./options { Options }
import ./plan { Trial }
import ./proc
import ./scratch { Scratch }
import ./service { Service, Stance, poll_interval, with_service }
import ./uncounted { has_failed_a_dismissal }

// How often the tester looks at how the service is taking its first signal. A second one has to
// wait for that, so this is well under the shortest planned gap, of 1ms.
const signal_interval = 100us

type Outcome = hit(Hit) | miss(Miss, Dismissal)

// Makes the attempts in turn until one hits its phase, and adds the result to the card.
pub fn run(options: Options, attempts: [Trial], edit card: Card) {
  proved require not attempts.is_empty()

  // The trial goes on the card once, as a hit or as untested, and what was there stays.
  claim if succeeds {
    (card.untested == old card.untested
        and card.hits.last() is some(hit)
        and card.hits == old card.hits + [hit]
        and attempts.has(hit.trial))
      or (card.hits == old card.hits
        and card.untested.last() is some((_, miss))
        and card.untested == old card.untested + [(attempts[0], miss)])
  }

  // A hit is kept whichever attempt made it, and isn't tried again in the hope of a better one.
  claim if succeeds {
    every attempt(_, _) returned outcome {
      if outcome is :hit(hit) { card.hits == old card.hits + [hit] }
    }
  }

  claim if succeeds {
    every watch_shutdown(_, _, _) returned shutdown {
      card.hits.last() is some(hit)
        and card.hits == old card.hits + [hit]
        and hit.shutdown == shutdown
    }
  }

  claim before attempt(_, _) { not attempt returned :hit(_) }

  // Just one failed attempt is listed if there were any, and it has its own delay.
  claim if succeeds {
    card.uncounted_failures.size
      == (old card.uncounted_failures).size + if has_failed_a_dismissal() { 1 } else { 0 }
  }

  claim if succeeds {
    adds_only_a_failed_attempt(old card.uncounted_failures, card.uncounted_failures)
  }

  claim if succeeds and Service.kill_main called { card.verdict() == :failed }
  claim if succeeds and has_given_up_on_a_startup() { card.verdict() == :failed }
  claim if succeeds and options.check is not none { has_checked_every_shutdown() }

  var has_failed = false
  for index, trial in attempts {
    invariant watch_shutdown never called
    invariant has_failed == has_failed_a_dismissal()
    invariant has_failed == (card.uncounted_failures != old card.uncounted_failures)
    invariant adds_only_a_failed_attempt(old card.uncounted_failures, card.uncounted_failures)
    invariant Service.kill_main never called or has_failed
    invariant not has_given_up_on_a_startup() or has_failed

    if trial.phase is :busy and options.work is none {
      return card.untested.push((attempts[0], Miss { reason: :no_work }))
    }

    match with_service(options, (edit service) => attempt(edit service, trial)) {
      :hit(hit) => return card.hits.push(hit)
      :miss(miss, dismissal) => {
        if dismissal.has_failed() and not has_failed {
          card.uncounted_failures.push(UncountedFailure { trial, dismissal })
          has_failed = true
        }

        is_retried = miss.reason.is_retried and index + 1 < attempts.size
        if not is_retried { return card.untested.push((attempts[0], miss)) }
        card.retries += 1
      }
    }
  }
}

// Whether any launch so far has used up the tester's patience without getting ready.
pub spec fn has_given_up_on_a_startup() -> Bool {
  signal_at_moment failed MissReason.never_ready or uncounted.watch failed MissReason.never_ready
}

pub spec fn has_checked_every_shutdown() -> Bool {
  every watch_shutdown(_, _, _) returned shutdown { shutdown.check is not none }
}

spec fn adds_only_a_failed_attempt(was: [UncountedFailure], now: [UncountedFailure]) -> Bool {
  now == was
    or (now.last() is some(failed)
      and now == was + [failed]
      and failed.dismissal.has_failed()
      and any attempt(_, made) returned :miss(_, dismissal) {
        failed.trial == made and failed.dismissal == dismissal
      })
}

fn attempt(edit service: Service, trial: Trial) -> Outcome {
  // Once the signal has landed the attempt is a hit, however the service then behaves.
  claim if succeeds { (result is :hit(_)) == signal_at_moment returned _ }
  claim if succeeds and result is :hit(hit) {
    hit.trial == trial and last watch_shutdown returned shutdown and hit.shutdown == shutdown
  }

  claim if succeeds and result is :miss(_, dismissal) {
    last Service.dismiss returned ended and dismissal == ended
  }

  claim if succeeds and service.options.check is not none { has_checked_every_shutdown() }

  // Hit or missed, a run that goes as planned gives the service's children their time to exit.
  claim if succeeds { Service.wait_for_children returned _ }

  landing = signal_at_moment(edit service, trial) catch MissReason(reason) {
    (miss, dismissal) = uncounted.give_up(edit service, reason)
    return :miss(miss, dismissal)
  }

  shutdown = watch_shutdown(edit service, trial, landing)
  :hit(Hit(trial, landing.evidence, shutdown, service.job.output.last_lines()))
}

// A signal that was sent in the right phase, and the service's state and age at the time.
data Landing { evidence: Evidence, stance: Stance, age: Duration, is_work_running: Bool }

fn signal_at_moment(edit service: Service, trial: Trial) -> Landing {
  claim if succeeds { result.evidence.phase == trial.phase }
  claim if succeeds {
    last signal_if_in returned some(landing) and result == landing
  }

  claim never uses Service.tell_to_stop except [signal_if_in]

  patience = service.options.patience
  reach(edit service, trial.phase)

  // Looking meanwhile keeps the load up to date, and catches a sign of readiness that comes and
  // goes. A startup trial's moment may be so late that the patience runs out first.
  moment = service.age() + trial.delay
  while service.age() < moment {
    if trial.phase is :startup { fail_if_stalled(edit service) }
    _ = look_now(edit service)
    service.wait_to_look(min(poll_interval, moment - service.age()))
  }

  loop {
    if signal_if_in(edit service, trial.phase) is some(landing) { return landing }
    if trial.phase is :startup { fail_if_stalled(edit service) }
    fail_if_over(look_now(edit service), trial.phase, was_seen: true)
    if service.age() >= moment + patience { fail MissReason.never_seen }
    service.wait_to_look(poll_interval)
  }
}

// The look is the last thing before the signal, so that the service has no more than an instant in
// which to move on to another phase.
fn signal_if_in(edit service: Service, phase: Phase) -> Landing? {
  claim before Service.tell_to_stop(_) {
    last Service.look returned look and look.evidence_for(phase) is not none
  }

  // Nothing slow comes between the two.
  claim before Service.survey(_) { Service.look never called }
  claim before Service.stance(_) { Service.look never called }

  // Whatever counts as evidence, a service that was ever seen to be ready isn't signaled as a
  // starting one, nor one that was given work as an idle one, nor one that wasn't as a busy one.
  claim before Service.tell_to_stop(signaled) {
    match phase {
      :startup => not signaled.was_ready
      :idle => signaled.was_ready and not signaled.has_had_work()
      :busy => signaled.was_ready and signaled.has_had_work()
    }
  }

  claim if succeeds and result is some(landing) {
    Service.tell_to_stop returned true
      and landing.evidence.phase == phase
      and last Service.look returned look
      and look.evidence() == landing.evidence
  }

  // The work has outlasted the signal only if it was seen running once that had been sent, and it's
  // held still until then, in case the service's answer to the signal would end it.
  claim before Service.is_work_running(_) {
    Service.pause_work called
      and Service.tell_to_stop returned true
      and not Service.resume_work called
  }

  claim if succeeds and result is some(landing) {
    last Service.is_work_running returned seen and landing.is_work_running == seen
  }

  service.with_look(:signal, (target, look, take stance_if_running) => {
    stance = try stance_if_running
    evidence = try look.evidence_for(phase)
    if not target.tell_to_stop() { return none }
    is_work_running = target.is_work_running()
    Landing { evidence, stance, age: target.age(), is_work_running }
  })
}

// Whether the service was catching the signal that it has just been sent, or blocking it on
// purpose.
fn was_defended(edit service: Service, stance: Stance, deadline: Duration) -> Bool {
  match defense.against(service.options.signal.kind.number, stance.threads) {
    :absent => false
    :deliberate => true
    :unclear => carries_on(edit service, stance.main, deadline)
  }
}

fn carries_on(edit service: Service, when_signaled: proc.Stat, deadline: Duration) -> Bool {
  while service.age() < deadline {
    // The process is read last, so that a thread that has just died isn't overlooked.
    threads = proc.threads(when_signaled.id.pid)
    main = service.job.family.living_founder() else return false
    if defense.has_carried_on(when_signaled, main, threads) { return true }
    service.wait(signal_interval)
  }

  false
}

// Returns whether the service was still there to get a second signal. The gap starts once it has
// taken the first, since the kernel would merge two that were waiting together.
fn signal_again(edit service: Service, gap: Duration, deadline: Duration) -> Bool {
  while service.has_yet_to_take_signal() and service.age() < deadline {
    service.wait(signal_interval)
  }

  if service.age() + gap >= deadline { return false }
  not service.wait_for_exit(gap) and service.tell_to_stop()
}

fn watch_shutdown(edit service: Service, trial: Trial, landing: Landing) -> Shutdown {
  claim if succeeds { result.phase == trial.phase }
  claim if succeeds {
    result.grace == service.options.grace and result.signal == service.options.signal.kind.number
  }

  // All that was found is graded, and the search for litter gets every file and every --keep.
  claim if succeeds {
    last leftovers.survivors returned found and result.survivors == found
  }

  claim if succeeds {
    last leftovers.locks returned found and result.locks == found
  }

  claim if succeeds {
    last Scratch.files returned files
      and last litter.through_links(kept, links) returned lasting
      and identical(kept, old service.options.keep)
      and links == files.links
      and last litter.find(paths, declared, copied) returned found
      and paths == files.paths
      and identical(declared, lasting)
      and identical(copied, old service.copies.paths)
      and result.litter == found
  }

  // A service that had to be killed has hung, and any other is graded on how it really ended.
  claim if succeeds and Service.kill_main called { result.exit == :hung }
  claim if succeeds and Service.kill_main never called {
    last Service.clear_away returned ending and result.exit == ending
  }

  claim before leftovers.locks(_) { leftovers.survivors returned _ }

  // The work and the check are graded on how they really ended.
  claim if succeeds {
    last Service.finish_work(_, outlasted) returned work
      and outlasted == landing.is_work_running
      and result.work == work
  }

  claim if succeeds {
    check.run.calls.size == 1 and last check.run returned checked and result.check == checked
  }

  claim if succeeds { (result.check is none) == (service.options.check is none) }

  // What the service left is found before the wait for the work, and the check comes last.
  claim before Service.finish_work(_, _) {
    leftovers.locks returned _ and Service.clear_away returned _ and Scratch.files returned _
  }

  claim before check.run(_, folder, phase, outcome) {
    identical(folder, old service.scratch)
      and phase == trial.phase
      and last Service.finish_work returned work
      and outcome == work.map(ending => ending.outcome())
  }

  grace = service.options.grace
  deadline = landing.age + grace
  had_handler = was_defended(edit service, landing.stance, deadline)
  was_signaled_twice = trial.gap is some(gap) and signal_again(edit service, gap, deadline)
  has_exited = service.wait_for_exit(deadline - service.age())
  took = service.age() - landing.age
  if not has_exited { service.kill_main() }

  survivors = leftovers.survivors(edit service)
  locks = leftovers.locks(service)
  exit = service.clear_away()

  // The files are listed first, so that neither command can add litter or hide it in its wait.
  files = service.scratch.files()
  work = service.finish_work(outlasted_signal: landing.is_work_running)
  outcome = work.map(ending => ending.outcome())
  checked = check.run(service.options, service.scratch, trial.phase, outcome)
  lasting = litter.through_links(service.options.keep, files.links)
  Shutdown {
    phase: trial.phase,
    signal: u8(service.options.signal.kind.number),
    grace,
    had_handler,
    was_signaled_twice,
    exit: if has_exited { exit } else { :hung },
    took,
    litter: litter.find(files.paths, lasting, service.copies.paths),
    locks,
    survivors,
    work,
    check: checked,
  }
}
