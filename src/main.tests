// These tests run the real main on a simulated machine.
import exec { Script }
import server/scenarios {
  CommandResult, becomes_true, main_host, power_loss, read_file, remove_file, run_command,
  set_disk_fault, start_command, wait, write_file,
}
import ./scenes/jobs {
  ExpectedFile, contents, expected_files, leveling, register_leveling, set_up_three_files,
  three_files, three_named_files,
}
import ./scenes/machine { drafts, files, printing, refused_with, register, register_once, started }

with scenarios

fn with_tool(scene: fn()) { scenarios.run(main, autostart: false, scene) }

test "a dry run prints the rounds, and what's parked depends on the estimates" {
  with_tool(() => {
    expect run_command("--dry-run --upload-size 50M {leveling}").stdout == """
      round 1: upload peak
        parks upload until round 2 ends: about 50.0 MiB
      round 2: pcm level
      estimated peak parked: 50.0 MiB

      """
    expect run_command("--dry-run --upload-size 1G {leveling}").stdout == """
      round 1: upload peak pcm
        parks pcm until round 2 ends: about 600.0 MiB
      round 2: level
      estimated peak parked: 600.0 MiB

      """
  })
}

test "a mistake in the arguments is refused" {
  with_tool(() => {
    expect run_command("") == refused_with("no step reads the upload")
    expect run_command("--run cat") == refused_with("begin with --step or --measure")
    expect run_command("--measure a --reads upload") == refused_with("a has no command")
    expect run_command("{leveling} --run cat") == refused_with("level has more than one --run")
    expect run_command("{leveling} --deliver b")
      == refused_with("level has more than one --deliver")
    expect run_command("{leveling} --size 1 --size 2")
      == refused_with("level has more than one --size")
    expect run_command("{leveling} --size 65P")
      == refused_with(`"65P" isn't a size up to 64P, such as 4096, 600M or 1.5G`)
    expect run_command("--colour").exit_code == 2
  })
}

test "a run delivers its file, and reports its measurements and disk use" {
  with_tool(() => {
    register_leveling()
    result = run_command(leveling, input: "mp3")
    expect result.exit_code == 0 and result.stdout.ends_with("""
      measured peak: -3
      delivered out: 8 bytes
      peak parked: 3 bytes
      peak disk use: 11 bytes

      """)
    expect read_file("out") == "leveled!" and started() == ["peak", "decode", "level"]
    expect [0, 1, 2].map(n => Exec.stdin_of(n)) == ["mp3", "mp3", "decoded"]
  })
}

test "a step never starts if its measurement's command fails after printing" {
  with_tool(() => {
    register_leveling(peak_code: 1)
    write_file("out", "earlier")
    expect run_command(leveling, input: "mp3")
      == CommandResult { exit_code: 1, stderr: "readonce: peak exited with 1\n" }
    expect started() == ["peak"] and read_file("out") == "earlier"
  })
}

test "a circle is refused while the upload has yet to arrive" {
  with_tool(() => {
    tool =
      start_command("--measure a --reads upload --needs b --run a --measure b --needs a --run b")
    expect tool.wait_for_exit(1s) == 2 and started() == []
    expect tool.stderr() == "readonce: these wait for each other in a circle: a -> b -> a\n"
  })
}

test "a signal stops the commands and removes the drafts" {
  with_tool(() => {
    register_leveling()
    tool = start_command(leveling, piped_input: "mp3".bytes)
    wait(10s)
    expect drafts().size == 1
    tool.signal(:term)
    expect tool.wait_for_exit(5s) == 143 and Exec.signals.has(:term)
    expect started() == ["peak"] and files() == []
  })
}

test "a signal while the drafts are being synced gets the same message" {
  with_tool(() => {
    register_leveling()
    set_disk_fault(:slow(1m))
    tool = start_command(leveling, piped_input: "mp3".bytes)
    wait(90s)
    tool.signal(:int)
    expect tool.wait_for_exit(1m) == 130 and tool.stderr() == "readonce: interrupted\n"
    expect started().has("level") and files() == []
  })
}

test "a disk that fills up fails the run" {
  with_tool(() => {
    register_leveling()
    tool = start_command(leveling, piped_input: "mp3".bytes)
    wait(10s)
    set_disk_fault(:full)
    expect tool.wait_for_exit(5m) == 1 and read_file("out") is none
    expect tool.stderr().starts_with("readonce: can't write level to disk: ")
  })
}

// The faults include SIGTERM, which gives 143, and a kill or a power cut, which give 137.
test "whatever fails, the exit code and the message say which destinations were replaced" {
  with_tool(() => {
    set_up_three_files()
    job = each(three_files, three_named_files)
    (result, at_exit) = simulate(() => (run_command(job, input: "mp3"), contents()))
    power_loss()

    // A signal that comes while the report is being printed ends the program without a message.
    is_late_signal = result.exit_code == 143 and result.stderr == "" and at_exit[0] == "tagged"
    for at, file in expected_files {
      found = at_exit[at]
      is_replaced = is_late_signal or result.stderr.contains("{file.path} was delivered")
      match result.exit_code {
        0 | 3 => expect found == file.after and read_file(file.path) == file.after
        1 | 143 => expect found == if is_replaced { some(file.after) } else { file.before }
        2 => expect found == file.before and started() == []
        else => expect result.exit_code == 137 and (found == file.before or found == file.after)
      }

      // A power cut may undo a delivery that was cut short, but never leaves a part of a file.
      expect read_file(file.path) == found or read_file(file.path) == file.before
    }
  })
}

test "a second Ctrl-C doesn't leave a delivery half done" {
  with_tool(() => {
    set_up_three_files()
    write_file("extra/fresh", "earlier")
    set_disk_fault(:slow(1s))  // A sync comes just before the rename onto a filled-in name.
    tool = start_command(three_named_files, piped_input: "mp3".bytes)
    expect becomes_true(1m, () => read_file("early") == "tagged")
    expect read_file("extra/fresh") == "earlier"
    tool.signal(:int)
    wait(250ms)
    tool.signal(:int)
    expect tool.wait_for_exit(1m) == 0 and tool.stdout().contains("delivered extra/fresh")
    expect expected_files.all(file => read_file(file.path) == file.after) and drafts() == []
  })
}

type Ticks = Int where 0 <= it <= 100

// The run takes ten times as long as a sync, and `first` is when in it the first press comes. The
// rest follow up to a second apart.
test "whenever Ctrl-C is pressed, and however often, the run finishes or cleans up" (
  first: Ticks,
  later: List<Ticks>,
  is_disk_very_slow: Bool,
) {
  with_tool(() => {
    set_up_three_files()
    write_file("extra/fresh", "earlier")
    sync_time = if is_disk_very_slow { 1m } else { 1s }
    set_disk_fault(:slow(sync_time), optional: true)
    slow_to_stop = Script { steps: [:sleep(sync_time * 2), :stdout("-3")], ignores_signals: true }
    register_once("peak", slow_to_stop)

    tool = start_command(three_named_files, piped_input: "mp3".bytes)
    wait(100ms + sync_time * first / 10)
    had_begun = read_file("early") == "tagged"
    for pause in [0] + later {
      wait(pause * 10ms)
      if tool.exit_code() is none { tool.signal(:int) }
    }

    exit_code = tool.wait_for_exit(1h)
    expect drafts() == []
    if exit_code == 0 {
      expect expected_files.all(file => read_file(file.path) == file.after)
      expect tool.stdout().contains("peak disk use") and tool.stderr() == ""
    } else {
      expect exit_code == 130 and not had_begun and tool.stderr() == "readonce: interrupted\n"
      expect expected_files.all(file => read_file(file.path) == "earlier")
    }
  })
}

// Runs the job, and puts a folder in the place of `blocked` while its first round is running.
fn run_blocked(job: Str, blocked: ExpectedFile) -> CommandResult {
  register_once("peak", Script { steps: [:stdout("-3"), :sleep(1m)] })
  tool = start_command(job, piped_input: "mp3".bytes)
  wait(10s)
  remove_file(blocked.path)
  write_file("{blocked.path}/in_the_way", "")
  if tool.wait_for_exit(1h) is none { tool.signal(:term) }  // A command may hang.
  exit_code = tool.wait_for_exit(1h) else panic("the run never ended")
  CommandResult { exit_code, stdout: tool.stdout(), stderr: tool.stderr() }
}

// Whether the new contents are where the message says: at the destination, or in a draft.
fn is_where_told(file: ExpectedFile, message: Str) -> Bool {
  if message.contains("{file.path} was delivered") { return read_file(file.path) == file.after }
  drafts().any(draft => {
    message.contains("{draft} is kept for {file.path}") and read_file(draft) == file.after
  })
}

test "whichever rename fails, and whatever else does, no finished file is lost" {
  with_tool(() => {
    set_up_three_files()
    (job, blocked) = (each(three_files, three_named_files), expected_files[each(0..3)])
    (result, were_all_found) = simulate(except: [:crash, :power_loss], () => {
      ending = run_blocked(job, blocked)
      (ending, expected_files.all(file => is_where_told(file, ending.stderr)))
    })

    expect result.exit_code is 1 | 2 | 143 and result.stdout == ""

    // If the system won't let it catch signals, SIGTERM is a kill.
    if result.exit_code == 143 and Signals.catch returned :failed(_) { return }
    if result.exit_code != 2 and result.stderr.contains("can't deliver") {
      expect were_all_found
      power_loss()
      if not result.stderr.contains("can't sync") {
        expect expected_files.all(file => is_where_told(file, result.stderr))
      }
    } else {
      // It stopped before the renames, so it has removed each draft that the disk let it.
      expect expected_files.all(file => read_file(file.path) != file.after)
      left_behind = result.stderr.lines().filter(line => line.contains("a draft is left behind"))
      expect drafts().all(draft => left_behind.any(line => line.contains(draft)))
    }
  })
}

test "if any step fails, nothing is delivered, whatever else fails too" {
  with_tool(() => {
    set_up_three_files(failing: each("tag", "peak", "decode", "level", "shrink"))
    result = simulate(() => run_command(three_files, input: "mp3"))
    expect result.exit_code is 1 | 2 | 137 | 143 and result.stdout == ""
    expect contents() == expected_files.map(file => file.before)
  })
}

test "a failure is noticed while a long round is still being started" {
  with_tool(() => {
    register("broken", Script { code: 3 })
    register("slow", Script { steps: [:sleep(1h)] })
    others = List.filled_by(100, number => "--measure m{number} --run slow").join(" ")
    expect run_command("--measure first --reads upload --run broken {others}")
      == CommandResult { exit_code: 1, stderr: "readonce: first exited with 3\n" }
    expect started().size < 100
  })
}

test "a sync that fails after the renames doesn't hide that they happened" {
  with_tool(() => {
    register_leveling()
    write_file("out", "earlier")
    main_host().edit_disk(disk => disk.syncs_before_failure = 1)  // The draft's own sync works.
    expect run_command(leveling, input: "mp3") == CommandResult {
      exit_code: 1,
      stderr: "readonce: can't sync the folder of out: the system reported an error,"
        + " but out was delivered\n",
    }

    expect read_file("out") == "leveled!"
  })
}

test "a run fits on a disk with just the room that it reports, and not with a byte less" {
  with_tool(() => {
    set_up_three_files()
    room = each(22, 21)
    main_host().edit_disk(disk => disk.free_bytes = room)
    result = run_command(three_files, input: "mp3")
    if room == 22 {
      expect result.exit_code == 0 and result.stdout.ends_with("peak disk use: 22 bytes\n")
    } else {
      expect result.exit_code == 1
        and result.stderr.starts_with("readonce: can't write small to disk")
    }
  })
}

test "a plan that's estimated to pass the disk limit is refused, and one that meets it isn't" {
  with_tool(() => {
    expect run_command("{each("", "--dry-run")} --upload-size 50M {leveling} --disk-limit 649M")
      == refused_with(
        "the estimated peak disk use is 681574400 bytes, but --disk-limit is 680525824 bytes"
      )
    expect started() == [] and drafts() == []
    expect run_command("--dry-run --disk-limit 650M --upload-size 50M {leveling}").stdout
      .ends_with("estimated peak parked: 50.0 MiB\nestimated peak disk use: 650.0 MiB\n")
  })
}

test "a disk limit has to be a size" {
  with_tool(() => {
    text = each("", "-1", "lots")
    expect run_command("--disk-limit={text} {leveling}")
      == refused_with("\"{text}\" isn't a size up to 64P, such as 4096, 600M or 1.5G")
  })
}

test "a deleted stream gives its room back, and another may outgrow its estimate if that fits" {
  with_tool(() => {
    for (line, output) in [("count", "1"), ("head", "1234"), ("sign", "1234goodbye\n")] {
      register(line, printing(output))
    }

    limit = each(16, 15)
    result = run_command(
      "--disk-limit {limit} --upload-size 10 --measure length --reads upload --run count"
        + " --step short --reads upload --needs length --size 4 --run head"
        + " --measure cut --reads short --run count"
        + " --step episode --reads short --needs cut --size 8 --deliver out --run sign",
      input: "123456789\n",
    )
    if limit == 16 {
      expect result.stdout.contains("estimated peak disk use: 14 B\n")
      expect result.stdout.ends_with("peak parked: 14 bytes\npeak disk use: 16 bytes\n")
      expect result.exit_code == 0 and read_file("out") == "1234goodbye\n"
    } else {
      expect result == over_limit("episode") and read_file("out") is none and drafts() == []
    }
  })
}

test "a run doesn't go on if a parked stream's space can't be freed" {
  with_tool(() => {
    register_leveling()
    tool = start_command(
      "{leveling} --measure top --reads level --run peak --measure late --needs top --run late",
      piped_input: "mp3".bytes,
    )
    wait(90s)
    main_host().edit_disk(disk => disk.failing_changes = [0])
    expect tool.wait_for_exit(5m) == 1 and not started().has("late")
    expect tool.stderr()
      == "readonce: can't delete the parked upload: the system reported an error\n"
    expect read_file("out") is none and drafts() == []
  })
}

fn over_limit(stream: Str) -> CommandResult {
  CommandResult {
    exit_code: 1,
    stderr: "readonce: can't write {stream} to disk: that would pass --disk-limit\n",
  }
}

test "a limit of 0 allows streams that stay in pipes or are empty" {
  with_tool(() => {
    register_leveling()
    job = "--disk-limit 0 --upload-size 0 --measure a --reads upload --run peak"
    expect run_command(job, input: "mp3").exit_code == 0

    parking = "{job} --measure b --reads upload --needs a --run peak"
    expect run_command(parking, input: "").exit_code == 0
    expect run_command(parking, input: "m") == over_limit("upload")
  })
}

// The disk has just the limit's room, so a write that passed it would fail with another message.
test "streams that are written at the same time stay within the limit together" {
  with_tool(() => {
    register("drip", Script { steps: [:stdout("12"), :sleep(1s), :stdout("345"), :read_to_end] })
    names = ["a", "b", "c"]
    limit = each(0..=15)
    steps = names.map(name => "--step {name} --reads upload --size 0 --run drip --deliver {name}")
    main_host().edit_disk(disk => disk.free_bytes = limit)
    result = run_command("--disk-limit {limit} {steps.join(" ")}")
    if limit == 15 {
      expect result.exit_code == 0 and result.stdout.ends_with("peak disk use: 15 bytes\n")
    } else {
      expect names.any(name => result == over_limit(name))
      expect drafts() == [] and names.all(name => read_file(name) is none)
    }
  })
}

test "only a stream's step can be marked repeatable" {
  with_tool(() => {
    expect run_command("--dry-run {leveling} --repeatable --repeatable")
      == run_command("--dry-run {leveling}")
    expect run_command("--repeatable {leveling}") == refused_with("begin with --step or --measure")
    expect run_command("--measure a --reads upload --run a --repeatable")
      == refused_with("a is a measurement, so it can't be --repeatable")
  })
}

const twice_measured = "--upload-size 60M --step pcm --reads upload --size 600M --repeatable"
  + " --run decode --measure peak --reads pcm --run peak"
  + " --step level --reads pcm --needs peak --repeatable --run level"
  + " --measure top --reads level --run peak"
  + " --step mp3 --reads level --needs top --size 60M --deliver out --run encode"

fn set_up_twice_measured() {
  register_leveling()
  register("encode", printing("new"))
  write_file("out", "earlier")
}

test "a repeated step is named in each of its rounds, and each run gets all of its input" {
  with_tool(() => {
    set_up_twice_measured()
    expect run_command("--disk-limit 120M {twice_measured}", input: "mp3").stdout == """
      round 1: upload pcm peak
        parks upload until round 3 ends: about 60.0 MiB
      round 2: pcm level top
      round 3: pcm level mp3
      estimated peak parked: 60.0 MiB
      estimated peak disk use: 120.0 MiB
      measured peak: -3
      measured top: -3
      delivered out: 3 bytes
      peak parked: 3 bytes
      peak disk use: 6 bytes

      """
    expect started().join(" ") == "decode peak decode level peak decode level encode"
    expect [0, 2, 5].all(n => Exec.stdin_of(n) == "mp3")
    expect [3, 6].all(n => Exec.stdin_of(n) == "decoded") and read_file("out") == "new"
  })
}

// The decoder does as usual until the run numbered `run`, from 1, which follows `script`.
fn change_decoder(run: Int, script: Script) {
  for _ in 1..run { register_once("decode", printing("decoded")) }
  register_once("decode", script)
}

test "a later run that writes other bytes fails its step, and nothing is delivered" {
  with_tool(() => {
    set_up_twice_measured()
    round = each(2, 3)
    change_decoder(round, Script {
      steps: [:stdout(each("decodeD", "dedoced", "decode", "decoded!", ""))],
    })

    expect run_command(twice_measured, input: "mp3") == CommandResult {
      exit_code: 1,
      stderr: "readonce: pcm ran again in round {round}, and its output differed\n",
    }

    expect read_file("out") == "earlier" and drafts() == []
  })
}

test "a later run may write the same bytes in other pieces" {
  with_tool(() => {
    set_up_twice_measured()
    change_decoder(2, Script { steps: [:stdout("de"), :sleep(1s), :stdout("coded")] })
    expect run_command(twice_measured, input: "mp3").exit_code == 0 and read_file("out") == "new"
  })
}

test "a later run that writes the same bytes and then fails is a failed step" {
  with_tool(() => {
    set_up_twice_measured()
    change_decoder(each(2, 3), Script { steps: [:stdout("decoded")], code: 3 })
    expect run_command(twice_measured, input: "mp3")
      == CommandResult { exit_code: 1, stderr: "readonce: pcm exited with 3\n" }
  })
}

test "if any run fails or differs, nothing is delivered, whatever else fails too" {
  with_tool(() => {
    set_up_twice_measured()
    (output, code) = each(("decoded", 1), ("dithered", 0))
    change_decoder(each(1..=3), printing(output, code))
    result = simulate(() => run_command(twice_measured, input: "mp3"))
    expect result.exit_code is 1 | 2 | 137 | 143 and read_file("out") == "earlier"
  })
}

const hashing = "--measure hash --reads episode --run hash --step episode --reads upload --run tag"

test "a file named after something that isn't a measurement is refused, also in a dry run" {
  with_tool(() => {
    name = each("hsh", "episode")
    expect run_command("{each("", "--dry-run")} {hashing} --deliver out-\{{name}}.txt")
      == refused_with(
        "episode asks for the measurement \"{name}\", and there's no such measurement"
      )
    expect started() == [] and drafts() == []
  })
}

fn register_hashing(hash: Str) {
  register("hash", printing(hash))
  register("tag", printing("ABC\n"))
}

test "a file is named after a measurement of its own stream" {
  with_tool(() => {
    register_hashing("6d0b865b\n")
    expect run_command("{hashing} --deliver episode-\{hash}.txt", input: "abc\n").stdout == """
      round 1: upload episode hash
      estimated peak parked: 0 B
      measured hash: 6d0b865b
      delivered episode-6d0b865b.txt: 4 bytes
      peak parked: 0 bytes
      peak disk use: 4 bytes

      """
    expect read_file("episode-6d0b865b.txt") == "ABC\n" and drafts() == []
    expect Exec.start_settings.all(start => start.settings.is_empty())
  })
}

test "a value that can't go into a name stops the run as a failed step does" {
  with_tool(() => {
    register_hashing(each("news/today", "../out", "..", ".hidden", "a  -"))
    register("slow", Script { steps: [:sleep(1h)] })
    write_file("notes", "earlier")
    tool = start_command(
      "--step notes --run slow --deliver notes {hashing} --deliver out-\{hash}"
        + " --measure later --needs hash --run later",
      piped_input: "abc".bytes,
    )
    expect tool.wait_for_exit(5s) == 1 and tool.stdout() == ""
    expect tool.stderr()
      == "readonce: hash goes into a file's name, so it may have only ASCII letters, digits,"
        + " dots, _ and -, and may not begin with a dot\n"
    expect Exec.signals.has(:term) and not started().has("later")
    expect read_file("notes") == "earlier" and files() == ["notes"]
  })
}

test "a measurement that's only named in a folder may have any value" {
  with_tool(() => {
    register_hashing("../a b")
    write_file(`{hash}/out`, "earlier")
    expect run_command("{hashing} --deliver \{hash}/out").exit_code == 0
    expect read_file(`{hash}/out`) == "ABC\n"
  })
}
