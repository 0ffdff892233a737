fn parsed(line: Str) -> Options {
  words = shlex.split(line) else panic("the line is quoted properly")
  cli.parse<Options>("card", words[1..].map(word => word[..]))
}

test "the command to repeat a trial keeps every setting, and quotes it for a shell" {
  trial = Trial { phase: :busy, delay: 25ms, gap: 1ms }
  settings = `--ready='output:is up' --work='a | b' --busy-file=run/busy --keep='*.db' --keep=data --signal=int --grace=1.5s --linger=1s --patience=60s`
  given = parsed("card --trial idle:0s --rounds 9 {settings} -- sh -c 'echo \"$A\"' --help")
  command = given.command_to_repeat("./my card", trial)
  expect command == "'./my card' --trial=busy:25ms:1ms {settings} -- sh -c 'echo \"$A\"' --help"
  expect parsed(command).trials == [trial]
}
