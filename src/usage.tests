// --help ends the program from inside main, which the fakes in main.tests can't follow. So these
// tests run it on a simulated machine.
import server/scenarios { run_command }
import ./main

test "--help gives the usage" with scenarios {
  scenarios.run(main.main, autostart: false, () => {
    ended = run_command("--help")
    expect ended.exit_code == 0
    expect ended.stdout.contains("--ride NUMBER") and ended.stdout.contains("1-7 or 100-399")
  })
}

test "an unknown option is refused" with scenarios {
  scenarios.run(main.main, autostart: false, () => {
    ended = run_command("--bogus")
    expect ended.exit_code == 2 and ended.stderr.contains("unknown option --bogus")
  })
}
