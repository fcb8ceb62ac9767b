// The host's description of the work, checked and with its names resolved.
part job_rules

import ./destination { Blank, Destination }
import ./names { is_name }
import ./order

pub const upload_name = "upload"

// A command is given one stream as its standard input, and can be handed 63 more descriptors.
const max_reads = 64

// What a step's standard output is.
pub table Output | noun: Str {
  stream         | "stream"
  measurement    | "measurement"
}

// A step as the host wrote it.
pub data Declaration {
  name: Text,
  output: Output = :stream,
  command: Text? = none,
  reads: List<Text> = [],
  needs: List<Text> = [],
  size: Size? = none,
  destination: Destination? = none,
  is_repeatable: Bool = false,
}

// The places in its file's name that measurements fill. It doesn't wait for those.
fn Declaration.blanks(self) -> [Blank] {
  if @destination is some(file) { file.blanks } else { [] }
}

// The upload counts as a step, whose stream comes from standard input.
pub type Source = upload | command(Text)

// `reads` and `needs` are positions in the job's steps. `size` is an estimate, in bytes.
pub data Step {
  name: Text,
  source: Source,
  output: Output,
  reads: List<Size>,
  needs: List<Size>,
  size: Size,
  destination: Destination?,
  is_repeatable: Bool,
}

// A delivered step runs once, even if it's marked.
pub fn Step.can_repeat(self) -> Bool {
  @is_repeatable and @output is :stream and @destination is none
}

pub type Job { pub readonly steps: List<Step> }
  claim is_well_formed(@steps)
  claim @steps.all_distinct(step => step.name)
  claim every id, step in @steps { (step.source is :upload) == (id == 0) }
  claim every step in @steps { not (step.source is :upload and step.is_repeatable) }

// A step only waits for earlier ones, so there's no circle. It reads streams and needs
// measurements.
pub spec fn is_well_formed(steps: [Step]) -> Bool {
  every id, step in steps {
    every stream in step.reads { stream < id and steps[stream].output is :stream }
      and every measure in step.needs { measure < id and steps[measure].output is :measurement }
  }
}

pub fn Job.names_a_file_after(self, measure: Str) -> Bool {
  @steps.any(step => {
    step.destination is some(file) and file.blanks.any(blank => blank.measure == measure)
  })
}

// Why the host's description can't be run.
pub data Refusal { message: Text }

pub fn refusal(message: Str) -> Refusal { Refusal { message } }

pub fn Job.new(upload_size: Size, declarations: [Declaration]) -> Job {
  // The steps are the upload and just those that were declared, each as it was declared.
  claim if succeeds { result.steps.first() is some(first) and is_upload(first) }
  claim if succeeds {
    every declaration in declarations { has_step_for(result.steps, declaration) }
  }

  claim if succeeds { result.steps.size == declarations.size + 1 }

  // A circle or a mistake is always refused, and nothing else is, short of an absurd estimate.
  claim if has_circle(declarations) or has_mistake(declarations) { fails }
  claim if fails {
    has_circle(declarations) or has_mistake(declarations) or is_too_large(upload_size, declarations)
  }

  claim never panics

  for declaration in declarations { check_alone(declaration) }
  check_references(declarations)
  check_streams_used(declarations)

  var steps: List<Step> = [upload_step(upload_size)]
  var streams = Map<Text, Size>(), measures = Map<Text, Size>()
  streams[upload_name] = 0
  positions = sorted_positions(declarations)
  for done, position in positions {
    invariant steps.size == done + 1 and is_upload(steps[0])
    invariant every at in 0..done {
      is_as_declared(steps, steps[at + 1], declarations[positions[at]])
    }

    invariant is_well_formed(steps)
    invariant streams.has(upload_name)
    invariant every earlier in positions[..done] {
      if declarations[earlier].output is :stream {
        streams.has(declarations[earlier].name)
      } else {
        measures.has(declarations[earlier].name)
      }
    }

    invariant is_too_large(upload_size, declarations)
      or every step in steps { not could_overflow(step.size, declarations.size + 1) }
    invariant every name, id in streams { is_step(steps, id, name, :stream) }
    invariant every name, id in measures { is_step(steps, id, name, :measurement) }

    declaration = declarations[position]
    reads = resolve(declaration.reads, streams)
    estimate = declaration.size else reads.map(stream => steps[stream].size).max() else upload_size
    line = declaration.command else panic("each declaration has been checked")
    step = Step {
      name: declaration.name,
      source: :command(line),
      output: declaration.output,
      reads,
      needs: resolve(declaration.needs, measures),
      size: if declaration.output is :stream { estimate } else { 0 },
      destination: declaration.destination,
      is_repeatable: declaration.is_repeatable,
    }

    match declaration.output {
      :stream => streams[declaration.name] = steps.size
      :measurement => measures[declaration.name] = steps.size
    }

    steps.push(step)
  }

  check_total_size(steps)
  check_variables(declarations)
  Job { steps }
}

fn upload_step(size: Size) -> Step {
  Step {
    name: upload_name,
    source: :upload,
    output: :stream,
    reads: [],
    needs: [],
    size,
    destination: none,
    is_repeatable: false,
  }
}

fn check_alone(declaration: Declaration) {
  claim succeeds == is_runnable(declaration)

  name = declaration.name
  if not is_name(name) {
    fail refusal("\"{name}\" isn't a name: start with a to z, and go on with those, digits and _")
  }

  if (declaration.command else "").is_blank() { fail refusal("{name} has no command") }
  if declaration.reads.size > max_reads { fail refusal("{name} reads over {max_reads} streams") }
  if declaration.output is :measurement {
    if declaration.size is not none or declaration.destination is not none {
      fail refusal("{name} is a measurement, so it has no size and can't be delivered")
    }

    if declaration.is_repeatable {
      fail refusal("{name} is a measurement, so it can't be --repeatable")
    }
  }
}

fn outputs_by_name(declarations: [Declaration]) -> Map<Text, Output> {
  claim succeeds == has_distinct_names(declarations)
  claim if succeeds {
    every name: Text {
      every output: Output {
        (result.get(name) == output) == declares(declarations, name, output)
      }
    }
  }

  var outputs = Map<Text, Output>()
  outputs[upload_name] = :stream
  for declaration in declarations {
    if outputs.has(declaration.name) { fail refusal("the name {declaration.name} is taken") }
    outputs[declaration.name] = declaration.output
  }

  outputs
}

fn check_references(declarations: [Declaration]) {
  claim succeeds == (has_distinct_names(declarations) and has_known_names(declarations))

  outputs = outputs_by_name(declarations)
  for declaration in declarations {
    for name in declaration.reads { check_reference(declaration, name, :stream, outputs) }
    for name in declaration.needs { check_reference(declaration, name, :measurement, outputs) }
    for blank in declaration.blanks() {
      check_reference(declaration, blank.measure, :measurement, outputs)
    }
  }
}

// The upload can't be had again, so don't spend it on a stream that would be thrown away.
fn check_streams_used(declarations: [Declaration]) {
  claim succeeds == uses_every_stream(declarations)

  var streams_read = Set<Text>()
  for declaration in declarations { streams_read.extend(declaration.reads) }

  if not streams_read.has(upload_name) { fail refusal("no step reads the upload") }
  for declaration in declarations {
    is_used = streams_read.has(declaration.name) or declaration.destination is not none
    if declaration.output is :stream and not is_used {
      fail refusal("{declaration.name} is neither read nor delivered")
    }
  }
}

fn check_reference(user: Declaration, name: Str, wanted: Output, outputs: Map<Text, Output>) {
  if outputs.get(name) != wanted {
    fail refusal(
      "{user.name} asks for the {wanted.noun} \"{name}\", and there's no such {wanted.noun}"
    )
  }
}

// A step that doesn't need a measurement wouldn't wait for it, and would find its variable empty.
fn check_variables(declarations: [Declaration]) {
  claim succeeds == needs_what_it_uses(declarations)

  var measures = Set<Text>()
  for each in declarations {
    if each.output is :measurement { measures.add(each.name) }
  }

  prove every name: Text {
    measures.has(name)
      == any each in declarations { each.output is :measurement and each.name == name }
  }

  for user in declarations {
    line = user.command else continue
    for name in variables_in(line) {
      if measures.has(name) and name != user.name and not user.needs.has(name) {
        fail refusal("{user.name} has ${name} in its line, but no --needs {name}")
      }
    }
  }
}

const variable_chars = ascii_set_where(byte => byte is 'a'..='z' | 'A'..='Z' | '0'..='9' | '_')

// The NAME of each `$NAME` and `${NAME`. This goes by the text alone, whatever the quotes.
fn variables_in(line: Str) -> List<Text> {
  claim every name: Text { result.has(name) == has_variable(line.bytes, name.bytes) }

  var names = List<Text>()
  for at, byte in line.bytes {
    if byte != '$' { continue }
    start = if line.get(at + 1) == '{' { at + 2 } else { at + 1 }
    names.push(line[start..line.bytes.skip(start, variable_chars)])
  }

  names
}

// The planner adds estimates up as Ints.
fn check_total_size(steps: [Step]) {
  claim if fails {
    any step in steps { could_overflow(step.size, steps.size) }
  }

  var total = 0
  for at, step in steps {
    invariant (total >= 0 and total * steps.size <= at * Int.max_value())
      or any each in steps { could_overflow(each.size, steps.size) }

    total = total.checked_add(step.size) else fail refusal("the sizes are too large to add up")
  }
}

fn sorted_positions(declarations: [Declaration]) -> List<Size> {
  proved require has_distinct_names(declarations) and has_known_names(declarations)
  claim if succeeds { is_in_order(declarations, result) }
  claim fails == has_circle(declarations)

  order.dependency_order(find_waits(declarations)) catch order.Circle(circle) {
    names = (circle.members + [circle.members[0]]).map(member => declarations[member].name)
    fail refusal("these wait for each other in a circle: {names.join(" -> ")}")
  }
}

// For each declaration, the positions of those that it waits for.
fn find_waits(declarations: [Declaration]) -> List<List<Size>> {
  proved require has_distinct_names(declarations) and has_known_names(declarations)
  claim result.size == declarations.size
  claim every others in result {
    every other in others { other < result.size }
  }

  claim every waiter: Size {
    every awaited: Size {
      order.waits_for(result, waiter, awaited) == waits_for(declarations, waiter, awaited)
    }
  }

  var positions = Map<Text, Size>()
  for position, declaration in declarations {
    invariant every name, at in positions { at < position and declarations[at].name == name }
    invariant every at in 0..position { positions.get(declarations[at].name) == at }

    positions[declaration.name] = position
  }

  // The upload waits for nothing, so it's left out.
  declarations.map(each => {
    resolve((each.reads + each.needs).filter(name => name != upload_name), positions)
  })
}

fn resolve(names: [Text], ids: Map<Text, Size>) -> List<Size> {
  proved require every name in names { ids.has(name) }
  claim result.size == names.size and every at, id in result { ids.get(names[at]) == id }

  names.map(name => ids.get(name) else panic("names are checked and sorted before they're used"))
}
