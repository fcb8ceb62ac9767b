// The command line. `--step` or `--measure` begins a step, and the options after it describe it.
import cli
import io
import settings
import ./destination { Destination }
import ./job { Declaration, Job, Output, refusal }

// Runs a podcast's processing on the upload in standard input, which is read only once.
data Options {
  steps: List<StepOption>,
  upload_size: Text = "100M",  // an estimate of the upload's size
  disk_limit: Text?,           // the most that parked streams and drafts may hold together
  scratch: cli.File?,          // where to park streams, in place of $TMPDIR or /tmp
  dry_run: Bool,               // print the plan, and don't read the upload or run anything
}

type StepOption =
  | step(Text)         // begin a step whose output is the stream NAME
  | measure(Text)      // begin a step whose output is the measurement NAME
  | run(Text)          // the step's command, a line for bash with pipefail on
  | reads(Text)        // "upload" or a step: the first is standard input, then /dev/fd/3, 4 ...
  | needs(Text)        // a measurement to wait for, which the command gets as $NAME
  | size(Text)         // an estimate of the stream's size, by default its largest input's
  | deliver(cli.File)  // save the stream as FILE at the end, with a measurement for each {NAME}
  | repeatable         // the command may run more than once, to save parking its stream

Options is cli.Cli {
  upload_size as "--upload-size SIZE"
  disk_limit as "--disk-limit SIZE"
  scratch as "--scratch FOLDER"
}

StepOption is cli.Cli {
  step as "--step NAME"
  measure as "--measure NAME"
  run as "--run COMMAND"
  reads as "--reads NAME"
  needs as "--needs NAME"
  size as "--size SIZE"
  deliver as "--deliver FILE"
}

pub data Request { job: Job, disk_limit: Size?, scratch: Path, is_dry_run: Bool }

pub fn read_request() -> Request {
  // The job is made of all the steps on the command line.
  claim before declarations_in(given) {
    any cli.read<Options>(_, _, _, _, _) returned parsed { identical(given, parsed.steps) }
  }

  claim before Job.new(_, given) {
    any declarations_in(_) returned made { identical(given, made) }
  }

  options = cli.read<Options>("readonce")
  Request {
    job: Job.new(parse_size(options.upload_size), declarations_in(options.steps)),
    disk_limit: if options.disk_limit is some(text) { parse_size(text) } else { none },
    scratch: options.scratch?.path() else io.temp_folder(),
    is_dry_run: options.dry_run,
  }
}

spec fn steps_begun(options: [StepOption]) -> Int {
  options.count(option => option is :step(_) | :measure(_))
}

// What the `--reads` options of one step name, in order. Steps are numbered from 0.
spec fn reads_of(options: [StepOption], number: Int) -> [Text] {
  claim if number >= steps_begun(options) { result.is_empty() }

  last = options.last() else return []
  earlier = reads_of(options[..options.size - 1], number)
  if last is :reads(name) and steps_begun(options) == number + 1 {
    earlier + [name]
  } else {
    earlier
  }
}

spec fn has_option(declaration: Declaration, option: StepOption) -> Bool {
  match option {
    :step(name) => declaration.name == name and declaration.output is :stream
    :measure(name) => declaration.name == name and declaration.output is :measurement
    :run(command) => declaration.command == command
    :reads(stream) => declaration.reads.has(stream)
    :needs(measure) => declaration.needs.has(measure)
    :size(_) => declaration.size is not none
    :deliver(file) => identical(declaration.destination, some(Destination.new(file.setting())))
    :repeatable => declaration.is_repeatable
  }
}

// Whether each option went to the step that was begun last before it.
spec fn has_options(declarations: [Declaration], options: [StepOption]) -> Bool {
  declarations.size == steps_begun(options)
    and every at, option in options {
      declarations.get(steps_begun(options[..=at]) - 1) is some(owner) and has_option(owner, option)
    }
    and every number, each in declarations { each.reads == reads_of(options, number) }
}

// Whether each measurement, destination and mark comes from one of that step's own options.
spec fn has_no_extras(declarations: [Declaration], options: [StepOption]) -> Bool {
  every number, each in declarations {
    every name in each.needs {
      any at, option in options {
        is_for_step(options, at, number) and option is :needs(given) and given == name
      }
    }
      and if each.destination is some(wanted) {
        any at, option in options {
          is_for_step(options, at, number)
            and option is :deliver(file)
            and identical(wanted, Destination.new(file.setting()))
        }
      }
      and if each.is_repeatable {
        any at, option in options { is_for_step(options, at, number) and option is :repeatable }
      }
  }
}

spec fn is_for_step(options: [StepOption], at: Int, number: Int) -> Bool {
  0 <= at < options.size and steps_begun(options[..=at]) == number + 1
}

// Whether no step has two commands, two sizes or two destinations, whatever their values.
spec fn has_no_repeats(options: [StepOption]) -> Bool {
  every later, option in options {
    every earlier in 0..later {
      if are_rivals(options[earlier], option) {
        steps_begun(options[..=earlier]) < steps_begun(options[..=later])
      }
    }
  }
}

spec fn are_rivals(a: StepOption, b: StepOption) -> Bool {
  (a, b) is (:run(_), :run(_)) | (:size(_), :size(_)) | (:deliver(_), :deliver(_))
}

fn declarations_in(options: [StepOption]) -> List<Declaration> {
  claim if succeeds {
    has_options(result, options) and has_no_extras(result, options) and has_no_repeats(options)
  }

  var declarations = List<Declaration>()
  for at, option in options {
    invariant has_options(declarations, options[..at])
    invariant has_no_extras(declarations, options)
    invariant has_no_repeats(options[..at])

    if option is :step(name) { declarations.push(begin(name, :stream)) }
    if option is :measure(name) { declarations.push(begin(name, :measurement)) }
    edit current = declarations.last() else fail refusal("begin with --step or --measure")
    match option {
      :step(_) | :measure(_) => {}
      :reads(stream) => current.reads.push(stream)
      :needs(measure) => current.needs.push_unique(measure)
      :repeatable => current.is_repeatable = true
      :run(command) => {
        if current.command is not none { fail repeated(current, "--run") }
        current.command = command
      }
      :size(text) => {
        if current.size is not none { fail repeated(current, "--size") }
        current.size = parse_size(text)
      }
      :deliver(file) => {
        if current.destination is not none { fail repeated(current, "--deliver") }
        current.destination = Destination.new(file.setting())
      }
    }
  }

  declarations
}

fn begin(name: Str, output: Output) -> Declaration { Declaration { name, output } }

fn repeated(step: Declaration, option: Str) -> job.Refusal {
  refusal("{step.name} has more than one {option}")
}

fn parse_size(text: Str) -> Size {
  if settings.SizeBase.binary.parse_size(text) is some(bytes) and Size.of(bytes) is some(size) {
    return size
  }

  fail refusal("\"{text}\" isn't a size up to 64P, such as 4096, 600M or 1.5G")
}
