// The peak disk use, `--disk-limit` and a disk that fills up.
import exec { Script }
import server/scenarios {
  CommandResult, main_host, read_file, run_command, set_disk_fault, start_command, wait,
}
import ../main { with_tool }
import ./jobs { leveling, register_leveling, set_up_three_files, three_files }
import ./machine { drafts, printing, refused_with, register, started }

with scenarios

fn over_limit(stream: Str) -> CommandResult {
  CommandResult {
    exit_code: 1,
    stderr: "readonce: can't write {stream} to disk: that would pass --disk-limit\n",
  }
}

test "a disk that fills up fails the run" {
  with_tool(() => {
    register_leveling()
    tool = start_command(leveling, piped_input: "mp3".bytes)
    wait(10s)
    set_disk_fault(:full)
    expect tool.wait_for_exit(5m) == 1 and read_file("out") is none
    expect tool.stderr().starts_with("readonce: can't write level to disk: ")
  })
}

test "a run fits on a disk with just the room that it reports, and not with a byte less" {
  with_tool(() => {
    set_up_three_files()
    room = each(22, 21)
    main_host().edit_disk(disk => disk.free_bytes = room)
    result = run_command(three_files, input: "mp3")
    if room == 22 {
      expect result.exit_code == 0 and result.stdout.ends_with("peak disk use: 22 bytes\n")
    } else {
      expect result.exit_code == 1
        and result.stderr.starts_with("readonce: can't write small to disk")
    }
  })
}

test "a plan that's estimated to pass the disk limit is refused, and one that meets it isn't" {
  with_tool(() => {
    expect run_command("{each("", "--dry-run")} --upload-size 50M {leveling} --disk-limit 649M")
      == refused_with(
        "the estimated peak disk use is 681574400 bytes, but --disk-limit is 680525824 bytes"
      )
    expect started() == [] and drafts() == []
    expect run_command("--dry-run --disk-limit 650M --upload-size 50M {leveling}").stdout
      .ends_with("estimated peak parked: 50.0 MiB\nestimated peak disk use: 650.0 MiB\n")
  })
}

test "a disk limit has to be a size" {
  with_tool(() => {
    text = each("", "-1", "lots")
    expect run_command("--disk-limit={text} {leveling}")
      == refused_with("\"{text}\" isn't a size up to 64P, such as 4096, 600M or 1.5G")
  })
}

test "a deleted stream gives its room back, and another may outgrow its estimate if that fits" {
  with_tool(() => {
    for (line, output) in [("count", "1"), ("head", "1234"), ("sign", "1234goodbye\n")] {
      register(line, printing(output))
    }

    limit = each(16, 15)
    result = run_command(
      "--disk-limit {limit} --upload-size 10 --measure length --reads upload --run count"
        + " --step short --reads upload --needs length --size 4 --run head"
        + " --measure cut --reads short --run count"
        + " --step episode --reads short --needs cut --size 8 --deliver out --run sign",
      input: "123456789\n",
    )
    if limit == 16 {
      expect result.stdout.contains("estimated peak disk use: 14 B\n")
      expect result.stdout.ends_with("peak parked: 14 bytes\npeak disk use: 16 bytes\n")
      expect result.exit_code == 0 and read_file("out") == "1234goodbye\n"
    } else {
      expect result == over_limit("episode") and read_file("out") is none and drafts() == []
    }
  })
}

test "a run doesn't go on if a parked stream's space can't be freed" {
  with_tool(() => {
    register_leveling()
    tool = start_command(
      "{leveling} --measure top --reads level --run peak --measure late --needs top --run late",
      piped_input: "mp3".bytes,
    )
    wait(90s)
    main_host().edit_disk(disk => disk.failing_changes = [0])
    expect tool.wait_for_exit(5m) == 1 and not started().has("late")
    expect tool.stderr()
      == "readonce: can't delete the parked upload: the system reported an error\n"
    expect read_file("out") is none and drafts() == []
  })
}

test "a limit of 0 allows streams that stay in pipes or are empty" {
  with_tool(() => {
    register_leveling()
    job = "--disk-limit 0 --upload-size 0 --measure a --reads upload --run peak"
    expect run_command(job, input: "mp3").exit_code == 0

    parking = "{job} --measure b --reads upload --needs a --run peak"
    expect run_command(parking, input: "").exit_code == 0
    expect run_command(parking, input: "m") == over_limit("upload")
  })
}

// The disk has just the limit's room, so a write that passed it would fail with another message.
test "streams that are written at the same time stay within the limit together" {
  with_tool(() => {
    register("drip", Script { steps: [:stdout("12"), :sleep(1s), :stdout("345"), :read_to_end] })
    names = ["a", "b", "c"]
    limit = each(0..=15)
    steps = names.map(name => "--step {name} --reads upload --size 0 --run drip --deliver {name}")
    main_host().edit_disk(disk => disk.free_bytes = limit)
    result = run_command("--disk-limit {limit} {steps.join(" ")}")
    if limit == 15 {
      expect result.exit_code == 0 and result.stdout.ends_with("peak disk use: 15 bytes\n")
    } else {
      expect names.any(name => result == over_limit(name))
      expect drafts() == [] and names.all(name => read_file(name) is none)
    }
  })
}
