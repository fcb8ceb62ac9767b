// What a step that fails does to the run.
import exec { Script }
import server/scenarios { CommandResult, read_file, run_command, write_file }
import ../main { with_tool }
import ./jobs {
  contents, expected_files, leveling, register_leveling, set_up_three_files, three_files,
}
import ./machine { register, started }

with scenarios

test "a step never starts if its measurement's command fails after printing" {
  with_tool(() => {
    register_leveling(peak_code: 1)
    write_file("out", "earlier")
    expect run_command(leveling, input: "mp3")
      == CommandResult { exit_code: 1, stderr: "readonce: peak exited with 1\n" }
    expect started() == ["peak"] and read_file("out") == "earlier"
  })
}

test "if any step fails, nothing is delivered, whatever else fails too" {
  with_tool(() => {
    set_up_three_files(failing: each("tag", "peak", "decode", "level", "shrink"))
    result = simulate(() => run_command(three_files, input: "mp3"))
    expect result.exit_code is 1 | 2 | 137 | 143 and result.stdout == ""
    expect contents() == expected_files.map(file => file.before)
  })
}

test "a failure is noticed while a long round is still being started" {
  with_tool(() => {
    register("broken", Script { code: 3 })
    register("slow", Script { steps: [:sleep(1h)] })
    others = List.filled_by(100, number => "--measure m{number} --run slow").join(" ")
    expect run_command("--measure first --reads upload --run broken {others}")
      == CommandResult { exit_code: 1, stderr: "readonce: first exited with 3\n" }
    expect started().size < 100
  })
}
