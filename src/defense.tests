const sigterm = 15
const term_bit: u64 = 1 << 14
const child_bit: u64 = 1 << 16

// What /proc shows for both threads while the C library starts one.
const every_signal: u64 = 0x7ffbfeff

const plain = Stat { id: proc.Identity { pid: 5, started: 0 }, parent: 1 }

fn blocking(masks: [u64]) -> List<Stat> {
  masks.map(mask => Stat { ..plain, blocked_signals: mask })
}

test "a handler is a defense, whatever is blocked" {
  thread = Stat { ..plain, caught_signals: term_bit, blocked_signals: each(0, every_signal) }
  expect against(sigterm, [thread]) == :deliberate
}

test "a handler for another signal isn't" {
  expect against(sigterm, [Stat { ..plain, caught_signals: child_bit }]) == :absent
}

test "a block is a defense only if every thread has it" {
  expect against(sigterm, blocking([term_bit, term_bit])) == :deliberate
  expect against(sigterm, blocking([term_bit, 0])) == :absent
  expect against(sigterm, blocking([0, every_signal])) == :absent
  expect against(sigterm, []) == :absent
}

test "a thread in sigwait is taken to be blocking the signal, and the others still have to" {
  waiting = [Stat { ..plain, is_in_sigwait: true }]
  expect against(sigterm, waiting + blocking([term_bit])) == :deliberate
  expect against(sigterm, waiting + blocking([0])) == :absent
}

test "a thread that has exited can't take a signal" {
  threads = blocking([term_bit]) + [Stat { ..plain, state: 'Z' }]
  expect against(sigterm, threads) == :deliberate
}

test "the block around a new thread or process isn't taken for a handler" {
  expect against(sigterm, blocking([every_signal, every_signal])) == :unclear
  expect against(sigterm, blocking([term_bit, every_signal])) == :unclear
  expect against(sigterm, blocking([term_bit | child_bit])) == :unclear
}

test "a process has carried on once all its threads are asleep" {
  awake = Stat { ..plain, state: each('R', 'D', 'Z') }
  expect has_carried_on(plain, plain, [plain, plain])
  expect not has_carried_on(plain, plain, [plain, awake])
  expect not has_carried_on(plain, awake, [plain])
}

test "a first thread that had exited before the signal isn't waited for" {
  first = Stat { ..plain, state: 'Z' }
  second = Stat { ..plain, id: proc.Identity { pid: 6, started: 0 } }
  expect has_carried_on(first, first, [first, second])
  expect not has_carried_on(first, first, [first, Stat { ..second, state: 'R' }])
  expect not has_carried_on(first, first, [first])
}

test "a process has carried on once it has computed for a while since the signal" {
  signaled = Stat { ..plain, state: 'R', cpu_time: 1s }
  expect not has_carried_on(signaled, Stat { ..signaled, cpu_time: 1040ms }, [signaled])
  expect has_carried_on(signaled, Stat { ..signaled, cpu_time: 1050ms }, [signaled])
}
