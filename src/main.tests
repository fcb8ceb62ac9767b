// These tests run the real main on a simulated machine.
import server/scenarios { CommandResult, run_command }

fn with_tool(scene: fn()) { scenarios.run(main, autostart: false, scene) }

const leveling = "--measure peak --reads upload --run peak"
  + " --step pcm --reads upload --size 600M --run decode"
  + " --step level --reads pcm --needs peak --run level --deliver out"

fn refused_with(message: Str) -> CommandResult {
  CommandResult { exit_code: 2, stderr: "readonce: {message}\n" }
}

test "a dry run prints the rounds, and what's parked depends on the estimates" with scenarios {
  with_tool(() => {
    expect run_command("--dry-run --upload-size 50M {leveling}").stdout == """
      round 1: upload peak
        parks upload until round 2 ends: about 50.0 MiB
      round 2: pcm level
      estimated peak parked: 50.0 MiB

      """
    expect run_command("--dry-run --upload-size 1G {leveling}").stdout == """
      round 1: upload peak pcm
        parks pcm until round 2 ends: about 600.0 MiB
      round 2: level
      estimated peak parked: 600.0 MiB

      """
  })
}

test "a mistake in the arguments is refused" with scenarios {
  with_tool(() => {
    expect run_command("") == refused_with("no step reads the upload")
    expect run_command("--run cat") == refused_with("begin with --step or --measure")
    expect run_command("--measure a --reads upload") == refused_with("a has no command")
    expect run_command("{leveling} --run cat") == refused_with("level has more than one --run")
    expect run_command("{leveling} --deliver b")
      == refused_with("level has more than one --deliver")
    expect run_command("{leveling} --size 1 --size 2")
      == refused_with("level has more than one --size")
    expect run_command("{leveling} --size 65P")
      == refused_with(`"65P" isn't a size up to 64P, such as 4096, 600M or 1.5G`)
    expect run_command("--colour").exit_code == 2
  })
}
