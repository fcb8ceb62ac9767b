// These tests run the real main on a simulated machine.
import exec { Script }
import server/scenarios { CommandResult, read_file, run_command, write_file }

with scenarios

fn with_tool(scene: fn()) { scenarios.run(main, autostart: false, scene) }

const leveling = "--measure peak --reads upload --run peak"
  + " --step pcm --reads upload --size 600M --run decode"
  + " --step level --reads pcm --needs peak --run level --deliver out"

fn refused_with(message: Str) -> CommandResult {
  CommandResult { exit_code: 2, stderr: "readonce: {message}\n" }
}

test "a dry run prints the rounds, and what's parked depends on the estimates" {
  with_tool(() => {
    expect run_command("--dry-run --upload-size 50M {leveling}").stdout == """
      round 1: upload peak
        parks upload until round 2 ends: about 50.0 MiB
      round 2: pcm level
      estimated peak parked: 50.0 MiB

      """
    expect run_command("--dry-run --upload-size 1G {leveling}").stdout == """
      round 1: upload peak pcm
        parks pcm until round 2 ends: about 600.0 MiB
      round 2: level
      estimated peak parked: 600.0 MiB

      """
  })
}

test "a mistake in the arguments is refused" {
  with_tool(() => {
    expect run_command("") == refused_with("no step reads the upload")
    expect run_command("--run cat") == refused_with("begin with --step or --measure")
    expect run_command("--measure a --reads upload") == refused_with("a has no command")
    expect run_command("{leveling} --run cat") == refused_with("level has more than one --run")
    expect run_command("{leveling} --deliver b")
      == refused_with("level has more than one --deliver")
    expect run_command("{leveling} --size 1 --size 2")
      == refused_with("level has more than one --size")
    expect run_command("{leveling} --size 65P")
      == refused_with(`"65P" isn't a size up to 64P, such as 4096, 600M or 1.5G`)
    expect run_command("--colour").exit_code == 2
  })
}

fn register(line: Str, script: Script) { Exec.register("/bin/sh", script, [line]) }

fn register_leveling(peak_code: Int = 0) {
  register("peak", Script { steps: [:read_to_end, :stdout("-3\n"), :sleep(1m)], code: peak_code })
  register("decode", Script { steps: [:read_to_end, :stdout("decoded")] })
  register("level", Script { steps: [:read_to_end, :stdout("leveled!")] })
}

fn started() -> List<Text> { Exec.calls.map(words => words[3]) }

test "a run delivers its file, and reports its measurements and disk use" {
  with_tool(() => {
    register_leveling()
    result = run_command(leveling, input: "mp3")
    expect result.exit_code == 0 and result.stdout.ends_with("""
      measured peak: -3
      delivered out: 8 bytes
      peak parked: 3 bytes
      peak disk use: 11 bytes

      """)
    expect read_file("out") == "leveled!" and started() == ["peak", "decode", "level"]
    expect [0, 1, 2].map(n => Exec.stdin_of(n)) == ["mp3", "mp3", "decoded"]
  })
}

test "a step never starts if its measurement's command fails after printing" {
  with_tool(() => {
    register_leveling(peak_code: 1)
    write_file("out", "earlier")
    expect run_command(leveling, input: "mp3")
      == CommandResult { exit_code: 1, stderr: "readonce: peak exited with 1\n" }
    expect started() == ["peak"] and read_file("out") == "earlier"
  })
}
