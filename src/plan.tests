fn listed(planned: [Trial]) -> Text { planned.map(trial => "{trial}").join(" ") }

test "every phase is tried with one signal and with two, at moments that move" {
  expect listed(trials(2, 401ms))
    == [
      "startup:100ms startup:100ms:10ms startup:300ms startup:300ms:1ms",
      "idle:0s idle:0s:10ms idle:25ms idle:25ms:1ms",
      "busy:0s busy:0s:10ms busy:25ms busy:25ms:1ms",
    ].join(" ")
}

test "a missed moment is tried earlier, unless the author chose it" {
  trial = Trial { phase: :busy, delay: 50ms, gap: 1ms }
  expect listed(trial.attempts(false)) == "busy:50ms:1ms busy:25ms:1ms busy:12ms:1ms busy:0s:1ms"
  expect trial.attempts(true) == [trial; 4]
}

test "a trial reads back from its name" (phase: Phase, delay: u32, gap: u32?) {
  trial = Trial { phase, delay: 1us * Int(delay), gap: gap.map(micros => 1us * Int(micros)) }
  expect parse_trial("{trial}") == trial
}

test "a malformed trial is refused" {
  expect parse_trial(each("", "idle", "rest:1s", "idle:-1s", "idle:1s:", "idle:1s:1s:1s")) is none
}
