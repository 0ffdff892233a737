fn listed(planned: [Trial]) -> Text { planned.map(trial => "{trial}").join(" ") }

test "every phase is tried with one signal and with two, at moments that move" {
  expect listed(trials(2, 401ms, none))
    == [
      "startup:100ms startup:100ms:10ms startup:300ms startup:300ms:1ms",
      "idle:0s idle:0s:10ms idle:25ms idle:25ms:1ms",
      "busy:0s busy:0s:10ms busy:25ms busy:25ms:1ms",
    ].join(" ")
}

test "the busy moments are spread over a job that was timed" {
  expect listed(trials(3, 401ms, 1s).filter(trial => trial.phase is :busy))
    == "busy:0s busy:0s:10ms busy:333ms busy:333ms:1ms busy:666ms busy:666ms:50ms"
}

test "no part of a job is more than a round's share from the moment before it" (
  more_rounds: u8,
  length_ms: u16,
  at_ms: u16,
) {
  rounds = Int(more_rounds) + 1
  length = 1ms * Int(length_ms)
  at = min(1ms * Int(at_ms), length)
  busy = trials(rounds, 1s, length).filter(trial => trial.phase is :busy)
  expect busy.all(trial => trial.delay <= length)
  expect busy.any(trial => trial.delay <= at and at - trial.delay <= length / rounds + 1ms)
}

test "a missed moment is tried earlier, unless the author chose it" {
  trial = Trial { phase: :busy, delay: 50ms, gap: 1ms }
  expect listed(trial.attempts(false)) == "busy:50ms:1ms busy:25ms:1ms busy:12ms:1ms busy:0s:1ms"
  expect trial.attempts(true) == [trial; 4]
}

test "a trial reads back from its name" (phase: Phase, delay: u32, gap: u32?) {
  trial = Trial { phase, delay: 1us * Int(delay), gap: gap.map(micros => 1us * Int(micros)) }
  expect parse_trial("{trial}") == trial
}

test "a malformed trial is refused" {
  expect parse_trial(each("", "idle", "rest:1s", "idle:-1s", "idle:1s:", "idle:1s:1s:1s")) is none
}
