// These tests run the real main on a simulated machine. The command line and a run that goes well
// are here, and each other subject has a file in scenes/.
import server/scenarios { read_file, run_command, start_command }
import ./scenes/jobs { leveling, register_leveling }
import ./scenes/machine { refused_with, started }

with scenarios

pub fn with_tool(scene: fn()) { scenarios.run(main, autostart: false, scene) }

test "a dry run prints the rounds, and what's parked depends on the estimates" {
  with_tool(() => {
    expect run_command("--dry-run --upload-size 50M {leveling}").stdout == """
      round 1: upload peak
        parks upload until round 2 ends: about 50.0 MiB
      round 2: pcm level
      estimated peak parked: 50.0 MiB

      """
    expect run_command("--dry-run --upload-size 1G {leveling}").stdout == """
      round 1: upload peak pcm
        parks pcm until round 2 ends: about 600.0 MiB
      round 2: level
      estimated peak parked: 600.0 MiB

      """
  })
}

test "a mistake in the arguments is refused" {
  with_tool(() => {
    expect run_command("") == refused_with("no step reads the upload")
    expect run_command("--run cat") == refused_with("begin with --step or --measure")
    expect run_command("--measure a --reads upload") == refused_with("a has no command")
    expect run_command("{leveling} --run cat") == refused_with("level has more than one --run")
    expect run_command("{leveling} --deliver b")
      == refused_with("level has more than one --deliver")
    expect run_command("{leveling} --size 1 --size 2")
      == refused_with("level has more than one --size")
    expect run_command("{leveling} --size 65P")
      == refused_with(`"65P" isn't a size up to 64P, such as 4096, 600M or 1.5G`)
    expect run_command("--colour").exit_code == 2
  })
}

test "a run delivers its file, and reports its measurements and disk use" {
  with_tool(() => {
    register_leveling()
    result = run_command(leveling, input: "mp3")
    expect result.exit_code == 0 and result.stdout.ends_with("""
      measured peak: -3
      delivered out: 8 bytes
      peak parked: 3 bytes
      peak disk use: 11 bytes

      """)
    expect read_file("out") == "leveled!" and started() == ["peak", "decode", "level"]
    expect [0, 1, 2].map(n => Exec.stdin_of(n)) == ["mp3", "mp3", "decoded"]
  })
}

test "a circle is refused while the upload has yet to arrive" {
  with_tool(() => {
    tool =
      start_command("--measure a --reads upload --needs b --run a --measure b --needs a --run b")
    expect tool.wait_for_exit(1s) == 2 and started() == []
    expect tool.stderr() == "readonce: these wait for each other in a circle: a -> b -> a\n"
  })
}
