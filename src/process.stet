// One step's command, from its start to its exit.
import exec
import net
import system
import tasks

// How long a command has between SIGTERM and SIGKILL.
pub const stop_grace = 2s

// How long what a command has started may outlive it.
const leftover_grace = 1s

// Linux passes no variable longer than this, counting its name, the "=" and a final NUL.
const max_variable_bytes = 128 << 10

// What a line exits with when one of its commands is killed by SIGPIPE.
const cut_off_code = 141

// `inputs` are this program's ends of the pipes that the command reads.
pub type Process {
  pub readonly name: Text,
  child: exec.Child,
  output: net.ConnId,
  pub readonly inputs: List<net.Conn>,
}

// By step.
pub type Processes = Map<Size, Process>

// Only `Process.measure` makes one, so it's always the output of a command that succeeded.
pub type Measurement { pub readonly name: Text, pub readonly value: Text }

pub data StepFailed { message: Text }

// The task was canceled, by a signal or because another step failed.
pub data Interrupted {}

// What a stream has next. After `interrupted` nothing is lost, and it can be asked again.
pub type Arrival = bytes(List<u8>) | end | interrupted | failed(StepFailed)

pub spec fn bytes_in(arrival: Arrival?) -> [u8] {
  if arrival is some(:bytes(bytes)) { bytes } else { [] }
}

fn failure(name: Str, reason: Str) -> StepFailed { StepFailed { message: "{name} {reason}" } }

fn describe_exit(code: Int) -> Text {
  if code != cut_off_code { return "exited with {code}" }
  "exited with {code}: a command may have been cut off because a later one stopped reading."
    + " If that's harmless, begin the line with `set +o pipefail;`"
}

spec fn runs_with_pipefail(command: Command, line: Str) -> Bool {
  bash = exec.any_program("/bin/bash", ["--norc", "-p", "-o", "pipefail", "-c", "--", line])
  identical(command, bash)
}

spec fn sets_variables(options: exec.Start, given: [Measurement]) -> Bool {
  options.env.is_empty()
    and options.settings.size == given.size
    and every at, variable in options.settings {
      variable.name == given[at].name and variable.value == given[at].value
    }
}

// The first input is the command's standard input, and the rest are descriptors 3, 4 and so on.
pub fn Process.start(name: Str, line: Str, input_count: Size, given: [Measurement]) -> Process {
  // It starts that line, once, with just these measurements as its variables.
  claim exec.start.calls.size <= 1
  claim before exec.start(command, options) {
    runs_with_pipefail(command, line) and sets_variables(options, given)
  }

  // It can't take bytes from the upload's pipe, and its messages stay out of its output.
  claim before exec.start(_, options) {
    options.input is :conn(_) | :discard and options.error is :inherit
  }

  claim if succeeds {
    result.name == name
      and result.inputs.size == input_count
      and any exec.start(_, _) returned :started(started) { identical(started, result.child) }
      and any Exec.stream(owner, which) returned some(pipe) {
        identical(owner, result.child) and which is :output and identical(pipe, result.output)
      }
  }

  // The command gets copies of the read ends, and these are closed on return.
  var read_ends = List<net.Conn>(), inputs = List<net.Conn>()
  for _ in 0..input_count {
    match take Exec.pipe() {
      :ok(read_end, write_end) => {
        read_ends.push(read_end)
        inputs.push(write_end)
      }
      :failed(cause) => fail failure(name, "couldn't start: {cause}")
    }
  }

  ids = read_ends.map(end => end.id())
  options = exec.Start {
    input: if ids.first() is some(first) { :conn(first) } else { :discard },
    extra_fds: if ids.is_empty() { [] } else { ids[1..] },
    output: :pipe,
    error: :inherit,
    group: :tree(leftover_grace),
    settings: given.map(each => exec.any_env(system.any_setting(each.name), each.value)),
  }

  // A startup file could turn pipefail off, or print into the stream. `--norc` keeps bash from
  // reading ~/.bashrc under ssh, and `-p` from reading $BASH_ENV.
  bash = exec.any_program("/bin/bash", ["--norc", "-p", "-o", "pipefail", "-c", "--", line])
  child = match exec.start(bash, options) {
    :started(started) => started
    :not_runnable | :failed(:missing) => fail failure(name, "couldn't start: it needs /bin/bash")
    :failed(cause) => fail failure(name, "couldn't start: {cause}")
  }

  // The runner and `receive` both wait for it, so neither may take its exit away from the other.
  Exec.defer_reaping(child, true)
  output = Exec.stream(child, :output) else panic("the output is a pipe")
  Process { name, child, output, inputs }
}

// Fails unless the command exits with 0 and leaves nothing running.
fn Process.wait_for_exit(self) {
  had_leftovers = exec.wait_and_kill_leftovers(@child) else fail Interrupted {}
  match exec.wait_for_end(@child) {
    :exited(0) if had_leftovers => fail failure(@name, "left processes running")
    :exited(0) => {}
    :exited(code) => fail failure(@name, describe_exit(code))
    :killed(signal) => fail failure(@name, "was killed by signal {signal}")
    :timed_out => fail Interrupted {}
    :gone => panic("a command isn't reaped while it can be waited for")
  }
}

// Does as `wait_for_exit`, and also fails if the command asks for something at the terminal. It
// runs in the background, so the system then stops it for good. A deferred child reports no other
// kind of stop.
pub fn Process.wait_for_exit_or_terminal_stop(self) {
  // It needs nobody to read the command's output to see a failure.
  claim if succeeds { @has_succeeded() }
  claim never uses Net

  if Exec.wait(@child) is :stopped(_) {
    fail failure(@name, "needs the terminal, which a step can only print to")
  }

  @wait_for_exit()
}

// Does as `wait_for_exit` if the command has ended, and otherwise returns at once.
pub fn Process.fail_if_already_failed(self) {
  if Exec.has_ended(@child) { @wait_for_exit() }
}

// Whether this process's own command has been seen to exit with 0.
pub spec fn Process.has_succeeded(self) -> Bool {
  any exec.wait_for_end(child) returned :exited(0) { identical(child, @child) }
}

// The stream only ends once the command has succeeded, so no reader takes a part for the whole.
pub fn Process.receive(self) -> Arrival {
  claim if result is :end { Net.read returned :closed and @has_succeeded() }

  // What it returns is what one read of the command's output gave, and it drops no bytes.
  claim Net.read.calls.size == 1
  claim every Net.read(pipe, filled, _) returned answer {
    identical(pipe.id(), @output)
      and if answer is :ok(_) {
        result is :bytes(got) and got == filled
      } else {
        result is not :bytes(_)
      }
  }

  var bytes = List<u8>()
  bytes.reserve(64 << 10)
  match Net.read(@output, edit bytes, 64 << 10) {
    :ok(_) => return :bytes(bytes)
    :timed_out | :canceled => return :interrupted
    :malformed => return :failed(failure(@name, "has output that can't be read"))
    :closed => {}
  }

  @wait_for_exit() catch e {
    return match e {
      StepFailed(problem) => :failed(problem)
      Interrupted(_) => :interrupted
    }
  }

  :end
}

spec fn received_output() -> [u8] {
  Process.receive.calls.flat_map(call => bytes_in(call.result))
}

// Reads all of the command's output, as a value for an environment variable.
pub fn Process.measure(self) -> Measurement {
  claim if succeeds { @has_succeeded() and result.name == @name }
  claim before Process.receive(asked) { identical(asked, self) }
  claim if succeeds {
    Process.receive returned :end and result.value.bytes == received_output().trim()
  }

  var output = List<u8>()
  loop {
    invariant output == received_output()

    match @receive() {
      :bytes(bytes) => output.extend(bytes)
      :end => break
      :interrupted => fail Interrupted {}
      :failed(problem) => fail problem
    }

    if @name.size + output.size + 2 > max_variable_bytes {
      fail failure(@name, "printed too much for an environment variable")
    }
  }

  value = output.trim().utf8() else fail failure(@name, "printed something other than text")
  if value.has('\0') { fail failure(@name, "printed something other than text") }
  if value.is_empty() { fail failure(@name, "printed no measurement") }
  Measurement { name: @name, value }
}

// Stops the commands and all that they started. Their inputs stay open until they're gone.
pub fn stop_all(processes: Processes) {
  claim every _, each in processes {
    any exec.stop(asked, _, _) returned _ { identical(asked.id(), each.child.id()) }
  }

  children = processes.map((_, process) => process.child.id())
  _ = tasks.uncanceled(forever, () => {
    tasks.map(children, child => exec.stop(child, :term, stop_grace))
  })
}
