// Files that are named after measurements.
import exec { Script }
import server/scenarios { read_file, run_command, start_command, write_file }
import ../main { with_tool }
import ./machine { drafts, files, printing, refused_with, register, started }

with scenarios

const hashing = "--measure hash --reads episode --run hash --step episode --reads upload --run tag"

fn register_hashing(hash: Str) {
  register("hash", printing(hash))
  register("tag", printing("ABC\n"))
}

test "a file named after something that isn't a measurement is refused, also in a dry run" {
  with_tool(() => {
    name = each("hsh", "episode")
    expect run_command("{each("", "--dry-run")} {hashing} --deliver out-\{{name}}.txt")
      == refused_with(
        "episode asks for the measurement \"{name}\", and there's no such measurement"
      )
    expect started() == [] and drafts() == []
  })
}

test "a file is named after a measurement of its own stream" {
  with_tool(() => {
    register_hashing("6d0b865b\n")
    expect run_command("{hashing} --deliver episode-\{hash}.txt", input: "abc\n").stdout == """
      round 1: upload episode hash
      estimated peak parked: 0 B
      measured hash: 6d0b865b
      delivered episode-6d0b865b.txt: 4 bytes
      peak parked: 0 bytes
      peak disk use: 4 bytes

      """
    expect read_file("episode-6d0b865b.txt") == "ABC\n" and drafts() == []
    expect Exec.start_settings.all(start => start.settings.is_empty())
  })
}

test "a value that can't go into a name stops the run as a failed step does" {
  with_tool(() => {
    register_hashing(each("news/today", "../out", "..", ".hidden", "a  -"))
    register("slow", Script { steps: [:sleep(1h)] })
    write_file("notes", "earlier")
    tool = start_command(
      "--step notes --run slow --deliver notes {hashing} --deliver out-\{hash}"
        + " --measure later --needs hash --run later",
      piped_input: "abc".bytes,
    )
    expect tool.wait_for_exit(5s) == 1 and tool.stdout() == ""
    expect tool.stderr()
      == "readonce: hash goes into a file's name, so it may have only ASCII letters, digits,"
        + " dots, _ and -, and may not begin with a dot\n"
    expect Exec.signals.has(:term) and not started().has("later")
    expect read_file("notes") == "earlier" and files() == ["notes"]
  })
}

test "a measurement that's only named in a folder may have any value" {
  with_tool(() => {
    register_hashing("../a b")
    write_file(`{hash}/out`, "earlier")
    expect run_command("{hashing} --deliver \{hash}/out").exit_code == 0
    expect read_file(`{hash}/out`) == "ABC\n"
  })
}
