import exec { FakeExec, FakeStreams, Script, Scripts }

with Exec, Scripts = FakeExec.new(), Net = FakeStreams.new()

// Returns the measurement, or the reason that there's none.
fn measured(output: Str, code: Int = 0) -> Text {
  Exec.register_once("/bin/sh", Script { steps: [:stdout(output)], code })
  Process.start("peak", "line", 0, []).measure().value catch StepFailed(e) { e.message }
}

test "a measurement is the output without the space around it" {
  expect measured("  -16.5\n") == "-16.5"
  expect measured("a\nb\n") == "a\nb"
  expect Exec.calls[0] == ["/bin/sh", "-c", "--", "line"]
}

test "a command that fails gives no measurement, whatever it printed" {
  expect measured("-16.5\n", code: 3) == "peak exited with 3"
}

test "output that can't be a variable's value is no measurement" {
  expect measured(" \n") == "peak printed no measurement"
  expect measured("a\0b") == "peak printed something other than text"
  expect measured("1".repeat(131_066)).size == 131_066
  expect measured("1".repeat(131_067)) == "peak printed too much for an environment variable"
}

test "a command gets its measurements as variables" {
  Exec.register("/bin/sh", Script {})
  _ = Process.start("level", "line", 1, [Measurement { name: "peak", value: "-3; rm x" }])
  expect Exec.start_settings[0].settings.map(each => "{each.name}={each.value}")
    == ["peak=-3; rm x"]
}

test "commands that ignore SIGTERM are killed after one grace period in all" {
  Exec.register("/bin/sh", Script { steps: [:sleep(1h)], ignores_signals: true })
  var processes = Map<Size, Process>()
  for id in 0..5 { processes[id] = Process.start("slow", "line", 1, []) }

  began = Clock.monotonic()
  stop_all(processes)
  expect stop_grace <= Clock.monotonic() - began < stop_grace * 2
  expect processes.all((_, process) => Exec.has_ended(process.child))
}
