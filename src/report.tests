import ./evidence { Evidence }

fn tidy(phase: Phase) -> Shutdown { Shutdown { phase, signal: 15, grace: 1s, took: 12ms } }

fn hit(evidence: Evidence, shutdown: Shutdown) -> Hit {
  Hit(Trial { phase: evidence.phase, delay: 25ms }, evidence, shutdown, ["bye"])
}

fn report_of(card: Card) -> Text { text(card, "/home/ann", trial => "card --trial {trial}") }

test "a clean card is just the grades" {
  expect report_of(Card { hits: [hit(:not_ready, tidy(:startup))] }) == """
    phase    grade  counted  twice  slowest  evidence
    startup  A      1 of 1   0      12ms     it wasn't ready yet

    Overall: A

    """
}

test "each failure is explained, with a command to repeat it, and each miss is owned up to" {
  messy = Shutdown {
    ..tidy(:startup),
    exit: :signal(11),
    took: 600ms,
    litter: ["a\nb", "c", "d", "e", "f", "g", "h"],
    locks: ["db.lock"],
    survivors: ["sleep 9 (pid 7)"],
  }

  card = Card {
    hits: [
      hit(:not_ready, messy),
      hit(:not_ready, Shutdown { ..tidy(:startup), exit: :status(1) }),
    ],
    untested: [
      (Trial { phase: :idle, delay: 0s }, Miss { reason: :exited, last_output: ["oops"] }),
    ],
    retries: 3,
  }

  expect report_of(card) == """
    phase    grade     counted  twice  slowest  evidence
    startup  F         2 of 2   0      600ms    it wasn't ready yet
    idle     untested  0 of 1   0      -

    Overall: incomplete, at best F, with idle untested (3 missed moments retried)

    Failures (repeat them from /home/ann)

    F: startup, 25ms in
      died of SIGSEGV
      left 1 process running: sleep 9 (pid 7)
      left 1 lock held: db.lock
      left 7 stray files: a\u{fffd}b, c, d, e, f and 2 more
      took 600ms, which is over half of its 1s
      | bye
      repeat: card --trial startup:25ms

    C: startup, 25ms in
      exited with status 1
      | bye
      repeat: card --trial startup:25ms

    Untested

    idle, 1 trial: the service exited before it was signaled
      | oops

    """
}

test "the work and the check are listed among the other faults, and quoted only if they failed" {
  work = grading.WorkEnding { outlasted_signal: true, exit: :status(0), last_output: ["sent"] }
  check = grading.CheckEnding { patience: 10s, exit: :status(0), last_output: ["reading"] }
  sound = Shutdown { ..tidy(:busy), work, check, locks: ["db.lock"], took: 600ms }
  spoiled = Shutdown {
    ..sound,
    work: grading.WorkEnding { ..work, exit: :signal(13) },
    check: grading.CheckEnding { ..check, exit: :hung },
  }

  expect report_of(Card { hits: [hit(:busy_file, sound), hit(:busy_file, spoiled)] }) == """
    phase  grade  counted  twice  slowest  evidence
    busy   F      2 of 2   0      600ms    its busy file had appeared

    Overall: F
    Work: 1 finished, 1 dropped, 0 unknown

    Failures (repeat them from /home/ann)

    D: busy, 25ms in
      left 1 lock held: db.lock
      took 600ms, which is over half of its 1s
      | bye
      repeat: card --trial busy:25ms

    F: busy, 25ms in
      failed its check: the check was still running after 10s
      left 1 lock held: db.lock
      dropped its work: the work command died of SIGPIPE
      took 600ms, which is over half of its 1s
      | bye
      | work: sent
      | check: reading
      repeat: card --trial busy:25ms

    """
}

test "a second signal is reported only if it was sent" {
  was_signaled_twice = each(true, false)
  shutdown = Shutdown { ..tidy(:idle), exit: :status(1), was_signaled_twice }
  card = Card { hits: [Hit(Trial { phase: :idle, delay: 0s, gap: 10ms }, :at_rest, shutdown)] }
  expect report_of(card).contains("C: idle, 0s in, and again 10ms later") == was_signaled_twice
  expect report_of(card).contains("no chance for a second signal") != was_signaled_twice
}

// How a trial went, for a model of the report that doesn't use the grading code.
table Ending | exit: grading.Exit? | letter: Str {
  missed     | none                | ""
  clean      | :status(0)          | "A"
  failed     | :status(1)          | "C"
  hung       | :hung               | "F"
}

fn card_of(trials: [(Phase, Ending)]) -> Card {
  var card = Card {}
  for index, (phase, ending) in trials {
    trial = Trial { phase, delay: 1ms * index }
    evidence: Evidence = match phase {
      :startup => :not_ready
      :idle => :at_rest
      :busy => :busy_file
    }

    match ending.exit {
      none => card.untested.push((trial, Miss { reason: :exited }))
      some(exit) => card.hits.push(Hit(trial, evidence, Shutdown { ..tidy(phase), exit }))
    }
  }

  card
}

fn worst_letter(trials: [(Phase, Ending)]) -> Text {
  trials.map(((_, ending)) => copy ending.letter).max() else ""
}

test "the printed grades are the worst of any trials, in any order" (
  trials: List<(Phase, Ending)>,
) {
  lines = report_of(card_of(trials)).lines().map(line => copy line)
  var is_complete = true
  for phase in Phase.all {
    own = trials.filter(((aim, _)) => aim == phase)
    rows = lines.filter(line => line.starts_with("{phase.name} "))
    expect rows.size == min(own.size, 1)
    row = rows.first() else continue
    counted = own.count(((_, ending)) => ending != :missed)
    if counted == 0 { is_complete = false }
    grade = if counted == 0 { "untested" } else { worst_letter(own) }
    expect row.words().list()[1..5].join(" ") == "{grade} {counted} of {own.size}"
  }

  worst = worst_letter(trials)
  expect lines.has("Overall: {worst}") == (is_complete and worst != "")
  expect lines.any(line => line.contains("at best {worst},")) == (not is_complete and worst != "")

  // Each failure is listed once, with its own command.
  var commands = List<Text>()
  for index, (phase, ending) in trials {
    if ending is :failed | :hung {
      commands.push("  repeat: card --trial {phase.name}:{1ms * index}")
    }
  }

  expect lines.filter(line => line.starts_with("  repeat: ")) == commands
}
