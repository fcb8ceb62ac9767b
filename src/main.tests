// These tests run the real main on a simulated machine.
import exec { Script }
import server/scenarios {
  CommandResult, main_host, read_file, run_command, set_disk_fault, start_command, wait, write_file,
}

with scenarios

fn with_tool(scene: fn()) { scenarios.run(main, autostart: false, scene) }

const leveling = "--measure peak --reads upload --run peak"
  + " --step pcm --reads upload --size 600M --run decode"
  + " --step level --reads pcm --needs peak --run level --deliver out"

fn refused_with(message: Str) -> CommandResult {
  CommandResult { exit_code: 2, stderr: "readonce: {message}\n" }
}

test "a dry run prints the rounds, and what's parked depends on the estimates" {
  with_tool(() => {
    expect run_command("--dry-run --upload-size 50M {leveling}").stdout == """
      round 1: upload peak
        parks upload until round 2 ends: about 50.0 MiB
      round 2: pcm level
      estimated peak parked: 50.0 MiB

      """
    expect run_command("--dry-run --upload-size 1G {leveling}").stdout == """
      round 1: upload peak pcm
        parks pcm until round 2 ends: about 600.0 MiB
      round 2: level
      estimated peak parked: 600.0 MiB

      """
  })
}

test "a mistake in the arguments is refused" {
  with_tool(() => {
    expect run_command("") == refused_with("no step reads the upload")
    expect run_command("--run cat") == refused_with("begin with --step or --measure")
    expect run_command("--measure a --reads upload") == refused_with("a has no command")
    expect run_command("{leveling} --run cat") == refused_with("level has more than one --run")
    expect run_command("{leveling} --deliver b")
      == refused_with("level has more than one --deliver")
    expect run_command("{leveling} --size 1 --size 2")
      == refused_with("level has more than one --size")
    expect run_command("{leveling} --size 65P")
      == refused_with(`"65P" isn't a size up to 64P, such as 4096, 600M or 1.5G`)
    expect run_command("--colour").exit_code == 2
  })
}

fn register(line: Str, script: Script) { Exec.register("/bin/sh", script, [line]) }

fn register_leveling(peak_code: Int = 0) {
  register("peak", Script { steps: [:read_to_end, :stdout("-3\n"), :sleep(1m)], code: peak_code })
  register("decode", Script { steps: [:read_to_end, :stdout("decoded")] })
  register("level", Script { steps: [:read_to_end, :stdout("leveled!")] })
}

fn started() -> List<Text> { Exec.calls.map(words => words[3]) }

test "a run delivers its file, and reports its measurements and disk use" {
  with_tool(() => {
    register_leveling()
    result = run_command(leveling, input: "mp3")
    expect result.exit_code == 0 and result.stdout.ends_with("""
      measured peak: -3
      delivered out: 8 bytes
      peak parked: 3 bytes
      peak disk use: 11 bytes

      """)
    expect read_file("out") == "leveled!" and started() == ["peak", "decode", "level"]
    expect [0, 1, 2].map(n => Exec.stdin_of(n)) == ["mp3", "mp3", "decoded"]
  })
}

test "a step never starts if its measurement's command fails after printing" {
  with_tool(() => {
    register_leveling(peak_code: 1)
    write_file("out", "earlier")
    expect run_command(leveling, input: "mp3")
      == CommandResult { exit_code: 1, stderr: "readonce: peak exited with 1\n" }
    expect started() == ["peak"] and read_file("out") == "earlier"
  })
}

fn files() -> List<Text> { main_host().edit_disk(disk => disk.files.keys()) }

test "a circle is refused while the upload has yet to arrive" {
  with_tool(() => {
    tool =
      start_command("--measure a --reads upload --needs b --run a --measure b --needs a --run b")
    expect tool.wait_for_exit(1s) == 2 and started() == []
    expect tool.stderr() == "readonce: these wait for each other in a circle: a -> b -> a\n"
  })
}

test "a signal stops the commands and removes the drafts" {
  with_tool(() => {
    register_leveling()
    tool = start_command(leveling, piped_input: "mp3".bytes)
    wait(10s)
    expect files().any(name => name.ends_with(".part"))
    tool.signal(:term)
    expect tool.wait_for_exit(5s) == 143 and Exec.signals.has(:term)
    expect started() == ["peak"] and not files().any(name => name.contains("out"))
  })
}

test "a disk that fills up fails the run" {
  with_tool(() => {
    register_leveling()
    tool = start_command(leveling, piped_input: "mp3".bytes)
    wait(10s)
    set_disk_fault(:full)
    expect tool.wait_for_exit(5m) == 1 and read_file("out") is none
    expect tool.stderr().starts_with("readonce: can't write level to disk: ")
  })
}

test "whatever fails, a destination has its earlier contents or all of the new" {
  with_tool(() => {
    register_leveling()
    write_file("out", "earlier")
    result = simulate(() => run_command(leveling, input: "mp3"))
    if result.exit_code == 0 { expect read_file("out") == "leveled!" }
    expect read_file("out") is some("earlier" | "leveled!")
  })
}
