// These run main on a simulated machine, which has no real processes. The scripts in test/ do.
import server/scenarios { run_command }

fn refusal(arguments: Str) -> Text {
  var message = ""
  scenarios.run(main, autostart: false, () => {
    run = run_command(arguments)
    expect run.exit_code == 2 and run.stdout == ""
    message = run.stderr
  })

  message
}

test "a wrong command line is refused before anything runs" with scenarios {
  (arguments, named) = each(
    ("-- svc", "--ready"),
    ("--ready output:up", "SERVICE"),
    ("--ready up -- svc", "--ready"),
    ("--ready output: -- svc", "--ready"),
    ("--ready port:65536 -- svc", "--ready"),
    ("--ready file:../up -- svc", "--ready"),
    ("--ready output:up --grace 0s -- svc", "--grace"),
    ("--ready output:up --work-wait=-1s -- svc", "--work-wait"),
    ("--ready output:up --from= -- svc", "--from"),
    ("--ready output:up --rounds 0 -- svc", "--rounds"),
    ("--ready output:up --keep /var/data -- svc", "--keep"),
    ("--ready output:up --trial soon -- svc", "--trial"),
    ("--ready output:up --signal kill -- svc", "--signal"),
    ("--trial idle:0s --check false --check true --ready output:ready -- svc", "--check"),
    ("--trial idle:0s --check '' --ready output:ready -- svc", "--check"),
  )

  expect refusal(arguments).contains(named)
}

test "no command is dropped for another, however the two are given" with scenarios {
  name = each("--check", "--work")
  given = ["{name} true", "{name}=true", "{name} false"]
  between = each("", "--grace 1s --grace 2s")
  message = refusal("--ready output:up {each(given)} {between} {each(given)} -- svc")
  expect message.contains("{name} was given twice")
}

test "a command that would do nothing is refused" with scenarios {
  name = each("--check", "--work")
  blank = each("", " ", "\t\n", "\r\u{b}\u{c}", "\u{a0}")
  expect refusal("--ready output:up {name}{each(" ", "=")}'{blank}' -- svc").contains(name)
}
