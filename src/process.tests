import exec { FakeExec, FakeStreams, Script, Scripts }

with Exec, Scripts = FakeExec.new(), Net = FakeStreams.new()

// Returns the measurement, or the reason that there's none.
fn measured(output: Str, code: Int = 0) -> Text {
  Exec.register_once("/bin/bash", Script { steps: [:stdout(output)], code })
  Process.start("peak", "line", 0, []).measure().value catch StepFailed(e) { e.message }
}

test "a measurement is the output without the space around it" {
  expect measured("  -16.5\n") == "-16.5"
  expect measured("a\nb\n") == "a\nb"
  expect Exec.calls[0] == ["/bin/bash", "--norc", "-p", "-o", "pipefail", "-c", "--", "line"]
}

test "a command that fails gives no measurement, whatever it printed" {
  expect measured("-16.5\n", code: 3) == "peak exited with 3"
}

test "a line that ends with 141 has failed, and the message names the way out" {
  expect measured("1\n", code: 141)
    == "peak exited with 141: a command may have been cut off because a later one stopped reading."
      + " If that's harmless, begin the line with `set +o pipefail;`"
}

test "without bash, the message says that it's needed" {
  expect Process.start("peak", "line", 0, []) fails StepFailed {
    message: "peak couldn't start: it needs /bin/bash",
  }
}

test "output that can't be a variable's value is no measurement" {
  expect measured(" \n") == "peak printed no measurement"
  expect measured("a\0b") == "peak printed something other than text"
  expect measured("1".repeat(131_066)).size == 131_066
  expect measured("1".repeat(131_067)) == "peak printed too much for an environment variable"
}

test "a command gets its measurements as variables" {
  Exec.register("/bin/bash", Script {})
  _ = Process.start("level", "line", 1, [Measurement { name: "peak", value: "-3; rm x" }])
  expect Exec.start_settings[0].settings.map(each => "{each.name}={each.value}")
    == ["peak=-3; rm x"]
}

test "commands that ignore SIGTERM are killed after one grace period in all" {
  Exec.register("/bin/bash", Script { steps: [:sleep(1h)], ignores_signals: true })
  var processes = Map<Size, Process>()
  for id in 0..5 { processes[id] = Process.start("slow", "line", 1, []) }

  began = Clock.monotonic()
  stop_all(processes)
  expect stop_grace <= Clock.monotonic() - began < stop_grace * 2
  expect processes.all((_, process) => Exec.has_ended(process.child))
}
