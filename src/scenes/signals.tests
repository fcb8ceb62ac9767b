// SIGTERM and Ctrl-C.
import exec { Script }
import server/scenarios { becomes_true, read_file, set_disk_fault, start_command, wait, write_file }
import ../main { with_tool }
import ./jobs { expected_files, leveling, register_leveling, set_up_three_files, three_named_files }
import ./machine { drafts, files, register_once, started }

with scenarios

type Ticks = Int where 0 <= it <= 100

test "a signal stops the commands and removes the drafts" {
  with_tool(() => {
    register_leveling()
    tool = start_command(leveling, piped_input: "mp3".bytes)
    wait(10s)
    expect drafts().size == 1
    tool.signal(:term)
    expect tool.wait_for_exit(5s) == 143 and Exec.signals.has(:term)
    expect started() == ["peak"] and files() == []
  })
}

test "a signal while the drafts are being synced gets the same message" {
  with_tool(() => {
    register_leveling()
    set_disk_fault(:slow(1m))
    tool = start_command(leveling, piped_input: "mp3".bytes)
    wait(90s)
    tool.signal(:int)
    expect tool.wait_for_exit(1m) == 130 and tool.stderr() == "readonce: interrupted\n"
    expect started().has("level") and files() == []
  })
}

test "a second Ctrl-C doesn't leave a delivery half done" {
  with_tool(() => {
    set_up_three_files()
    write_file("extra/fresh", "earlier")
    set_disk_fault(:slow(1s))  // A sync comes just before the rename onto a filled-in name.
    tool = start_command(three_named_files, piped_input: "mp3".bytes)
    expect becomes_true(1m, () => read_file("early") == "tagged")
    expect read_file("extra/fresh") == "earlier"
    tool.signal(:int)
    wait(250ms)
    tool.signal(:int)
    expect tool.wait_for_exit(1m) == 0 and tool.stdout().contains("delivered extra/fresh")
    expect expected_files.all(file => read_file(file.path) == file.after) and drafts() == []
  })
}

// The run takes ten times as long as a sync, and `first` is when in it the first press comes. The
// rest follow up to a second apart.
test "whenever Ctrl-C is pressed, and however often, the run finishes or cleans up" (
  first: Ticks,
  later: List<Ticks>,
  is_disk_very_slow: Bool,
) {
  with_tool(() => {
    set_up_three_files()
    write_file("extra/fresh", "earlier")
    sync_time = if is_disk_very_slow { 1m } else { 1s }
    set_disk_fault(:slow(sync_time), optional: true)
    slow_to_stop = Script { steps: [:sleep(sync_time * 2), :stdout("-3")], ignores_signals: true }
    register_once("peak", slow_to_stop)

    tool = start_command(three_named_files, piped_input: "mp3".bytes)
    wait(100ms + sync_time * first / 10)
    had_begun = read_file("early") == "tagged"
    for pause in [0] + later {
      wait(pause * 10ms)
      if tool.exit_code() is none { tool.signal(:int) }
    }

    exit_code = tool.wait_for_exit(1h)
    expect drafts() == []
    if exit_code == 0 {
      expect expected_files.all(file => read_file(file.path) == file.after)
      expect tool.stdout().contains("peak disk use") and tool.stderr() == ""
    } else {
      expect exit_code == 130 and not had_begun and tool.stderr() == "readonce: interrupted\n"
      expect expected_files.all(file => read_file(file.path) == "earlier")
    }
  })
}
