// Chooses the moments at which a service is signaled.
import time
import ./grading { Phase }

// The signal is sent `delay` after the phase is first seen. If there's a `gap`, a second one is
// sent that long after the service has taken the first.
pub data Trial { phase: Phase, delay: Duration, gap: Duration? = none }

pub Trial is Shown {
  fn text(self) -> Text {
    if @gap is some(gap) { "{@phase.name}:{@delay}:{gap}" } else { "{@phase.name}:{@delay}" }
  }
}

pub Trial is FromText {
  misfit = "must be PHASE:DELAY or PHASE:DELAY:GAP, as in startup:50ms or busy:0ms:10ms"

  fn read(text: Str) -> Trial? { parse_trial(text) }
}

fn parse_trial(text: Str) -> Trial? {
  (name, some(times)) = text.cut(':') else return none
  (delay, gap) = times.cut(':')
  trial = Trial { phase: try Phase.from_name(name), delay: try parse_wait(delay) }
  if gap is some(given) { Trial { ..trial, gap: try parse_wait(given) } } else { trial }
}

fn parse_wait(text: Str) -> Duration? {
  wait = try time.parse_duration(text)
  if wait >= 0s { wait } else { none }
}

// The rounds take these in turn, to reach the start and the middle of a service's cleanup.
const gaps = [10ms, 1ms, 50ms]

// Each round signals an idle service this much later than the one before, and a busy one too if its
// job couldn't be timed.
const delay_step = 25ms

// A longer job, such as a loop of requests, is taken to last this long.
pub const longest_job = 2s

// Each round tries every phase with one signal and with two. The rounds' moments are spread evenly
// over the time that the service takes to start, and over its job.
pub fn trials(rounds: Size, startup_time: Duration, job_time: Duration?) -> List<Trial> {
  claim every aim: Phase, is_twice: Bool { count_alike(result, aim, is_twice) == rounds }

  var planned = List<Trial>()
  for done, phase in Phase.all {
    invariant every aim: Phase, is_twice: Bool {
      count_alike(planned, aim, is_twice) == if Int(aim) < done { rounds } else { 0 }
    }

    spec earlier = planned
    for round in 0..rounds {
      invariant every aim: Phase, is_twice: Bool {
        count_alike(planned, aim, is_twice)
          == count_alike(earlier, aim, is_twice) + if aim == phase { round } else { 0 }
      }

      delay = match phase {
        :startup => (startup_time * (2 * round + 1) / (2 * rounds)).round_down(1ms)
        :busy if job_time is some(length) => (length * round / rounds).round_down(1ms)
        :idle | :busy => delay_step * round
      }

      planned.push(Trial { phase, delay })
      planned.push(Trial { phase, delay, gap: gaps[round % gaps.size] })
    }
  }

  planned
}

spec fn count_alike(planned: [Trial], phase: Phase, is_twice: Bool) -> Int {
  planned.count(trial => trial.phase == phase and (trial.gap is not none) == is_twice)
}

// Returns the attempts to make in turn until one hits the phase. A miss usually means that the
// phase was over, so each aims earlier, unless the author chose the moment.
pub fn Trial.attempts(self, keeps_moment: Bool) -> List<Trial> {
  claim result.size == 4 and result[0] == self
  claim every attempt in result { attempt.phase == @phase and attempt.gap == @gap }
  claim if keeps_moment {
    every attempt in result { attempt == self }
  }

  delays = if keeps_moment {
    [@delay; 4]
  } else {
    [@delay, (@delay / 2).round_down(1ms), (@delay / 4).round_down(1ms), 0s]
  }

  delays.map(delay => Trial { ..self, delay })
}
