// Steps that are marked `--repeatable`.
import exec { Script }
import server/scenarios { CommandResult, read_file, run_command, write_file }
import ../main { with_tool }
import ./jobs { leveling, register_leveling }
import ./machine { drafts, printing, refused_with, register, register_once, started }

with scenarios

const twice_measured = "--upload-size 60M --step pcm --reads upload --size 600M --repeatable"
  + " --run decode --measure peak --reads pcm --run peak"
  + " --step level --reads pcm --needs peak --repeatable --run level"
  + " --measure top --reads level --run peak"
  + " --step mp3 --reads level --needs top --size 60M --deliver out --run encode"

fn set_up_twice_measured() {
  register_leveling()
  register("encode", printing("new"))
  write_file("out", "earlier")
}

// The decoder does as usual until the run numbered `run`, from 1, which follows `script`.
fn change_decoder(run: Int, script: Script) {
  for _ in 1..run { register_once("decode", printing("decoded")) }
  register_once("decode", script)
}

test "only a stream's step can be marked repeatable" {
  with_tool(() => {
    expect run_command("--dry-run {leveling} --repeatable --repeatable")
      == run_command("--dry-run {leveling}")
    expect run_command("--repeatable {leveling}") == refused_with("begin with --step or --measure")
    expect run_command("--measure a --reads upload --run a --repeatable")
      == refused_with("a is a measurement, so it can't be --repeatable")
  })
}

test "a repeated step is named in each of its rounds, and each run gets all of its input" {
  with_tool(() => {
    set_up_twice_measured()
    expect run_command("--disk-limit 120M {twice_measured}", input: "mp3").stdout == """
      round 1: upload pcm peak
        parks upload until round 3 ends: about 60.0 MiB
      round 2: pcm level top
      round 3: pcm level mp3
      estimated peak parked: 60.0 MiB
      estimated peak disk use: 120.0 MiB
      measured peak: -3
      measured top: -3
      delivered out: 3 bytes
      peak parked: 3 bytes
      peak disk use: 6 bytes

      """
    expect started().join(" ") == "decode peak decode level peak decode level encode"
    expect [0, 2, 5].all(n => Exec.stdin_of(n) == "mp3")
    expect [3, 6].all(n => Exec.stdin_of(n) == "decoded") and read_file("out") == "new"
  })
}

test "a later run that writes other bytes fails its step, and nothing is delivered" {
  with_tool(() => {
    set_up_twice_measured()
    round = each(2, 3)
    change_decoder(round, Script {
      steps: [:stdout(each("decodeD", "dedoced", "decode", "decoded!", ""))],
    })

    expect run_command(twice_measured, input: "mp3") == CommandResult {
      exit_code: 1,
      stderr: "readonce: pcm ran again in round {round}, and its output differed\n",
    }

    expect read_file("out") == "earlier" and drafts() == []
  })
}

test "a later run may write the same bytes in other pieces" {
  with_tool(() => {
    set_up_twice_measured()
    change_decoder(2, Script { steps: [:stdout("de"), :sleep(1s), :stdout("coded")] })
    expect run_command(twice_measured, input: "mp3").exit_code == 0 and read_file("out") == "new"
  })
}

test "a later run that writes the same bytes and then fails is a failed step" {
  with_tool(() => {
    set_up_twice_measured()
    change_decoder(each(2, 3), Script { steps: [:stdout("decoded")], code: 3 })
    expect run_command(twice_measured, input: "mp3")
      == CommandResult { exit_code: 1, stderr: "readonce: pcm exited with 3\n" }
  })
}

test "if any run fails or differs, nothing is delivered, whatever else fails too" {
  with_tool(() => {
    set_up_twice_measured()
    (output, code) = each(("decoded", 1), ("dithered", 0))
    change_decoder(each(1..=3), printing(output, code))
    result = simulate(() => run_command(twice_measured, input: "mp3"))
    expect result.exit_code is 1 | 2 | 137 | 143 and read_file("out") == "earlier"
  })
}
