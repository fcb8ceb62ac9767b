// The host's description of the work, checked and with its names resolved.
import ./order

pub const upload_name = "upload"

// A command is given one stream as its standard input, and can be handed 63 more descriptors.
const max_reads = 64

// What a step's standard output is.
pub table Output | noun: Str {
  stream         | "stream"
  measurement    | "measurement"
}

// A step as the host wrote it.
pub data Declaration {
  name: Text,
  output: Output = :stream,
  command: Text,
  reads: List<Text> = [],
  needs: List<Text> = [],
  size: Size? = none,
  destination: Path? = none,
}

// The upload counts as a step, whose stream comes from standard input.
pub type Source = upload | command(Text)

// `reads` and `needs` are positions in the job's steps. `size` is an estimate, in bytes.
pub data Step {
  name: Text,
  source: Source,
  output: Output,
  reads: List<Size>,
  needs: List<Size>,
  size: Size,
  destination: Path?,
}

pub type Job { pub readonly steps: List<Step> }
  claim is_well_formed(@steps)

// A step only waits for earlier ones, so there's no circle, and what it needs are measurements.
pub spec fn is_well_formed(steps: [Step]) -> Bool {
  every id, step in steps {
    every stream in step.reads { stream < id }
      and every measure in step.needs { measure < id and steps[measure].output is :measurement }
  }
}

// Why the host's description can't be run.
pub data Refusal { message: Text }

pub fn refusal(message: Str) -> Refusal { Refusal { message } }

pub fn Job.new(upload_size: Size, declarations: [Declaration]) -> Job {
  for declaration in declarations { check_alone(declaration) }
  check_references(declarations)

  var steps: List<Step> = [upload_step(upload_size)]
  var streams = Map<Text, Size>(), measures = Map<Text, Size>()
  streams[upload_name] = 0
  for position in sorted_positions(declarations) {
    invariant is_well_formed(steps)
    invariant every _, id in streams { id < steps.size }
    invariant every _, id in measures { id < steps.size and steps[id].output is :measurement }

    declaration = declarations[position]
    reads = resolve(declaration.reads, streams)
    estimate = declaration.size else reads.map(stream => steps[stream].size).max() else upload_size
    step = Step {
      name: declaration.name,
      source: :command(declaration.command),
      output: declaration.output,
      reads,
      needs: resolve(declaration.needs, measures),
      size: if declaration.output is :stream { estimate } else { 0 },
      destination: declaration.destination,
    }

    match declaration.output {
      :stream => streams[declaration.name] = steps.size
      :measurement => measures[declaration.name] = steps.size
    }

    steps.push(step)
  }

  check_total_size(steps)
  Job { steps }
}

fn upload_step(size: Size) -> Step {
  Step {
    name: upload_name,
    source: :upload,
    output: :stream,
    reads: [],
    needs: [],
    size,
    destination: none,
  }
}

// A measurement's name becomes an environment variable. In lower case, it can't be PATH or IFS.
fn is_name(name: Str) -> Bool {
  name.get(0) is some('a'..='z') and name.bytes.all(byte => byte is 'a'..='z' | '0'..='9' | '_')
}

fn check_alone(declaration: Declaration) {
  name = declaration.name
  if not is_name(name) {
    fail refusal("\"{name}\" isn't a name: start with a to z, and go on with those, digits and _")
  }

  if declaration.command.is_blank() { fail refusal("{name} has no command") }
  if declaration.reads.size > max_reads { fail refusal("{name} reads over {max_reads} streams") }
  if declaration.output is :measurement {
    if declaration.size is not none or declaration.destination is not none {
      fail refusal("{name} is a measurement, so it has no size and can't be delivered")
    }
  }
}

fn check_references(declarations: [Declaration]) {
  var outputs = Map<Text, Output>()
  outputs[upload_name] = :stream
  for declaration in declarations {
    if outputs.has(declaration.name) { fail refusal("the name {declaration.name} is taken") }
    outputs[declaration.name] = declaration.output
  }

  var streams_read = Set<Text>()
  for declaration in declarations {
    for name in declaration.reads { check_reference(declaration, name, :stream, outputs) }
    for name in declaration.needs { check_reference(declaration, name, :measurement, outputs) }
    streams_read.extend(declaration.reads)
  }

  // The upload can't be had again, so don't spend it on a stream that would be thrown away.
  if not streams_read.has(upload_name) { fail refusal("no step reads the upload") }
  for declaration in declarations {
    is_used = streams_read.has(declaration.name) or declaration.destination is not none
    if declaration.output is :stream and not is_used {
      fail refusal("{declaration.name} is neither read nor delivered")
    }
  }
}

fn check_reference(user: Declaration, name: Str, wanted: Output, outputs: Map<Text, Output>) {
  if outputs.get(name) != wanted {
    fail refusal(
      "{user.name} asks for the {wanted.noun} \"{name}\", and there's no such {wanted.noun}"
    )
  }
}

// The planner adds estimates up as Ints.
fn check_total_size(steps: [Step]) {
  var total = 0
  for step in steps {
    total = total.checked_add(step.size) else fail refusal("the sizes are too large to add up")
  }
}

fn sorted_positions(declarations: [Declaration]) -> List<Size> {
  var positions = Map<Text, Size>()
  for position, declaration in declarations { positions[declaration.name] = position }

  // The upload waits for nothing, so it's left out.
  waits = declarations.map(each => {
    resolve((each.reads + each.needs).filter(name => name != upload_name), positions)
  })

  order.dependency_order(waits) catch order.Circle(circle) {
    names = (circle.members + [circle.members[0]]).map(member => declarations[member].name)
    fail refusal("these wait for each other in a circle: {names.join(" -> ")}")
  }
}

fn resolve(names: [Text], ids: Map<Text, Size>) -> List<Size> {
  claim every id in result {
    any _, known in ids { known == id }
  }

  names.map(name => ids.get(name) else panic("names are checked and sorted before they're used"))
}
