import ./grading { Exit }

fn idle_hit(exit: Exit) -> Hit {
  Hit(Trial { phase: :idle, delay: 0s }, :at_rest, Shutdown {
    phase: :idle,
    signal: 15,
    grace: 1s,
    exit,
  })
}

fn missed(phase: Phase) -> (Trial, Miss) { (Trial { phase, delay: 0s }, Miss { reason: :exited }) }

test "a phase gets the grade of its worst trial, and lends none to the others" {
  card = Card { hits: [idle_hit(:status(0)), idle_hit(:status(1)), idle_hit(:status(0))] }
  expect Phase.all.map(phase => card.grade(phase)) == [none, :c, none]
}

test "a phase that was always missed isn't passed" {
  hits = [idle_hit(:status(0))]
  expect Card { hits, untested: [missed(:idle)] }.verdict() == :passed
  expect Card { hits, untested: [missed(:busy)] }.verdict() == :incomplete
  expect Card { hits: [idle_hit(:hung)], untested: [missed(:busy)] }.verdict() == :failed
}

test "a failure in an uncounted run fails the card, and lowers no phase" {
  failed = UncountedFailure {
    trial: Trial { phase: :idle, delay: 0s },
    dismissal: Dismissal { signal: 15, grace: 1s, was_signaled: false, exit: :signal(11) },
  }

  card = Card { hits: [idle_hit(:status(0))], uncounted_failures: [failed] }
  expect card.verdict() == :failed and card.overall_grade() == :f
  expect card.grade(:idle) == :a
}
