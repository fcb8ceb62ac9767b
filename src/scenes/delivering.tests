// Where the files end up when a delivery goes wrong.
import exec { Script }
import server/scenarios {
  CommandResult, main_host, power_loss, read_file, remove_file, run_command, start_command, wait,
  write_file,
}
import ../main { with_tool }
import ./jobs {
  ExpectedFile, contents, expected_files, leveling, register_leveling, set_up_three_files,
  three_files, three_named_files,
}
import ./machine { drafts, register_once, started }

with scenarios

// Runs the job, and puts a folder in the place of `blocked` while its first round is running.
fn run_blocked(job: Str, blocked: ExpectedFile) -> CommandResult {
  register_once("peak", Script { steps: [:stdout("-3"), :sleep(1m)] })
  tool = start_command(job, piped_input: "mp3".bytes)
  wait(10s)
  remove_file(blocked.path)
  write_file("{blocked.path}/in_the_way", "")
  if tool.wait_for_exit(1h) is none { tool.signal(:term) }  // A command may hang.
  exit_code = tool.wait_for_exit(1h) else panic("the run never ended")
  CommandResult { exit_code, stdout: tool.stdout(), stderr: tool.stderr() }
}

// Whether the new contents are where the message says: at the destination, or in a draft.
fn is_where_told(file: ExpectedFile, message: Str) -> Bool {
  if message.contains("{file.path} was delivered") { return read_file(file.path) == file.after }
  drafts().any(draft => {
    message.contains("{draft} is kept for {file.path}") and read_file(draft) == file.after
  })
}

// The faults include SIGTERM, which gives 143, and a kill or a power cut, which give 137.
test "whatever fails, the exit code and the message say which destinations were replaced" {
  with_tool(() => {
    set_up_three_files()
    job = each(three_files, three_named_files)
    (result, at_exit) = simulate(() => (run_command(job, input: "mp3"), contents()))
    power_loss()

    // A signal that comes while the report is being printed ends the program without a message.
    is_late_signal = result.exit_code == 143 and result.stderr == "" and at_exit[0] == "tagged"
    for at, file in expected_files {
      found = at_exit[at]
      is_replaced = is_late_signal or result.stderr.contains("{file.path} was delivered")
      match result.exit_code {
        0 | 3 => expect found == file.after and read_file(file.path) == file.after
        1 | 143 => expect found == if is_replaced { some(file.after) } else { file.before }
        2 => expect found == file.before and started() == []
        else => expect result.exit_code == 137 and (found == file.before or found == file.after)
      }

      // A power cut may undo a delivery that was cut short, but never leaves a part of a file.
      expect read_file(file.path) == found or read_file(file.path) == file.before
    }
  })
}

test "whichever rename fails, and whatever else does, no finished file is lost" {
  with_tool(() => {
    set_up_three_files()
    (job, blocked) = (each(three_files, three_named_files), expected_files[each(0..3)])
    (result, were_all_found) = simulate(except: [:crash, :power_loss], () => {
      ending = run_blocked(job, blocked)
      (ending, expected_files.all(file => is_where_told(file, ending.stderr)))
    })

    expect result.exit_code is 1 | 2 | 143 and result.stdout == ""

    // If the system won't let it catch signals, SIGTERM is a kill.
    if result.exit_code == 143 and Signals.catch returned :failed(_) { return }
    if result.exit_code != 2 and result.stderr.contains("can't deliver") {
      expect were_all_found
      power_loss()
      if not result.stderr.contains("can't sync") {
        expect expected_files.all(file => is_where_told(file, result.stderr))
      }
    } else {
      // It stopped before the renames, so it has removed each draft that the disk let it.
      expect expected_files.all(file => read_file(file.path) != file.after)
      left_behind = result.stderr.lines().filter(line => line.contains("a draft is left behind"))
      expect drafts().all(draft => left_behind.any(line => line.contains(draft)))
    }
  })
}

test "a sync that fails after the renames doesn't hide that they happened" {
  with_tool(() => {
    register_leveling()
    write_file("out", "earlier")
    main_host().edit_disk(disk => disk.syncs_before_failure = 1)  // The draft's own sync works.
    expect run_command(leveling, input: "mp3") == CommandResult {
      exit_code: 1,
      stderr: "readonce: can't sync the folder of out: the system reported an error,"
        + " but out was delivered\n",
    }

    expect read_file("out") == "leveled!"
  })
}
