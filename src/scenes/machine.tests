// Sets up the commands of the simulated machine, and sees what a run has done to it.
import exec { Script }
import server/scenarios { CommandResult, main_host }

with scenarios

pub fn refused_with(message: Str) -> CommandResult {
  CommandResult { exit_code: 2, stderr: "readonce: {message}\n" }
}

pub fn register(line: Str, script: Script) { Exec.register("/bin/bash", script, [line]) }

// This comes before what `register` gave, for one run of the line.
pub fn register_once(line: Str, script: Script) { Exec.register_once("/bin/bash", script, [line]) }

// A command that reads all of its input, prints `output` and exits with `code`.
pub fn printing(output: Str, code: Int = 0) -> Script {
  Script { steps: [:read_to_end, :stdout(output)], code }
}

// The same, but it waits a minute before it exits.
pub fn printing_then_pausing(output: Str, code: Int) -> Script {
  Script { steps: printing(output).steps + [:sleep(1m)], code }
}

pub fn started() -> List<Text> { Exec.calls.map(words => words[words.size - 1]) }

// Every file that has a name. The fake disk lists the others under keys that begin with a NUL.
pub fn files() -> List<Text> {
  main_host().edit_disk(disk => disk.files.keys()).filter(name => not name.starts_with("\0"))
}

pub fn drafts() -> List<Text> { files().filter(name => name.ends_with(".part")) }
