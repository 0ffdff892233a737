const stat_line = "2557 (a) R 1 (b) S 2556 2557 1522 0 -1 4194304 72 77 0 1 1 2 3 4 20 0 3 0 22799 2654208 362 18446744073709551615 94299117375488 94299117452217 140722236806352 0 0 0 16384 4 65538 1 0 0 17 0 0 0 0 0 0 94299117481520 94299117486656 94299979452416 1 1 1 1 0\n"

test "a process can't forge its parent with its name" {
  expect parse_stat(stat_line) == Stat {
    id: Identity { pid: 2557, started: 22799 },
    parent: 2556,
    name: "a) R 1 (b",
    state: 'S',
    session: 1522,
    threads: 3,
    cpu_time: 100ms,
    caught_signals: 0x10002,
    ignored_signals: 0x4,
    blocked_signals: 0x4000,
  }
}

test "caught, ignored and blocked signals are told apart" {
  process = parse_stat(stat_line) else panic("the line is valid")
  signal = each(1, 2, 3, 15)
  expect process.catches(signal) == (signal == 2)
  expect process.ignores(signal) == (signal == 3)
  expect process.blocks(signal) == (signal == 15)
}

test "a line that's cut short isn't read" {
  expect parse_stat(stat_line.first_bytes(each(0, 5, 20, 100))) is none
}

test "a zombie is alive only while it has other threads" {
  zombie = Stat { id: Identity { pid: 5, started: 0 }, parent: 1, state: 'Z' }
  expect not zombie.is_alive()
  expect Stat { ..zombie, threads: 2 }.is_alive()
}

test lists_lock {
  "pos:\t0\nino:\t99\n" => false
  "ino:\t99\nlock:\t1: FLOCK  ADVISORY  WRITE 2558 fe:00:99 0 EOF\n" => true
  "ino:\t99\nlock:\t1: POSIX  ADVISORY  READ 2558 fe:00:99 128 128\n" => true
  "ino:\t99\nlock:\t1: OFDLCK ADVISORY  WRITE -1 fe:00:99 0 EOF\n" => true
  "ino:\t99\nlock:\t1: LEASE  ACTIVE    READ 2558 fe:00:99 0 EOF\n" => false
}

test pending_signals {
  "SigPnd:\t0000000000000002\nShdPnd:\t8000000000004000\nSigBlk:\t0\n" => 0x4000
  "ShdPnd:\tunknown\n" => none
}
