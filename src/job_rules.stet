// What `Job.new` promises, in terms of the host's declarations and the names in them.
part of job

spec fn is_upload(step: Step) -> Bool {
  step.name == upload_name
    and step.source is :upload
    and step.output is :stream
    and step.reads.is_empty()
    and step.needs.is_empty()
    and step.destination is none
    and not step.is_repeatable
}

spec fn has_step_for(steps: [Step], declaration: Declaration) -> Bool {
  any step in steps { is_as_declared(steps, step, declaration) }
}

// This leaves out the estimate of its size, which only guides the plan.
spec fn is_as_declared(steps: [Step], step: Step, declaration: Declaration) -> Bool {
  step.name == declaration.name
    and step.source is :command(line)
    and declaration.command == line
    and step.output == declaration.output
    and identical(step.destination, declaration.destination)
    and step.is_repeatable == declaration.is_repeatable
    and stand_for(steps, step.reads, declaration.reads, :stream)
    and stand_for(steps, step.needs, declaration.needs, :measurement)
}

// Whether `ids` are the steps with these names, in the same order.
spec fn stand_for(steps: [Step], ids: [Size], names: [Text], output: Output) -> Bool {
  ids.size == names.size and every at, id in ids { is_step(steps, id, names[at], output) }
}

spec fn is_step(steps: [Step], id: Int, name: Str, output: Output) -> Bool {
  0 <= id < steps.size and steps[id].name == name and steps[id].output == output
}

spec fn has_mistake(declarations: [Declaration]) -> Bool {
  any each in declarations { not is_runnable(each) }
    or not has_distinct_names(declarations)
    or not has_known_names(declarations)
    or not uses_every_stream(declarations)
    or not needs_what_it_uses(declarations)
}

spec fn is_runnable(declaration: Declaration) -> Bool {
  is_name(declaration.name)
    and declaration.command is some(line)
    and not line.is_blank()
    and declaration.reads.size <= 64
    and (declaration.output is :stream
      or (declaration.size is none
        and declaration.destination is none
        and not declaration.is_repeatable))
}

spec fn has_distinct_names(declarations: [Declaration]) -> Bool {
  declarations.all_distinct(each => each.name)
    and every each in declarations { each.name != upload_name }
}

spec fn has_known_names(declarations: [Declaration]) -> Bool {
  every each in declarations {
    every name in each.reads { declares(declarations, name, :stream) }
      and every name in each.needs { declares(declarations, name, :measurement) }
      and if each.destination is some(file) {
        every blank in file.blanks { declares(declarations, blank.measure, :measurement) }
      }
  }
}

spec fn declares(declarations: [Declaration], name: Str, output: Output) -> Bool {
  (name == upload_name and output is :stream)
    or any each in declarations { each.name == name and each.output == output }
}

spec fn uses_every_stream(declarations: [Declaration]) -> Bool {
  is_read(declarations, upload_name) and every each in declarations {
    each.output is :measurement or each.destination is not none or is_read(declarations, each.name)
  }
}

spec fn is_read(declarations: [Declaration], name: Str) -> Bool {
  any each in declarations { each.reads.has(name) }
}

// Whether each line that uses another step's measurement belongs to a step that needs it.
spec fn needs_what_it_uses(declarations: [Declaration]) -> Bool {
  every user in declarations {
    every other in declarations {
      if other.output is :measurement
          and other.name != user.name
          and user.command is some(line)
          and has_variable(line.bytes, other.name.bytes) {
        user.needs.has(other.name)
      }
    }
  }
}

// Whether the line has `$NAME` or `${NAME`.
spec fn has_variable(line: [u8], name: [u8]) -> Bool {
  any at, byte in line {
    byte == '$' and is_whole_name(line, if line.get(at + 1) == '{' { at + 2 } else { at + 1 }, name)
  }
}

// Whether `name` is all of the ASCII letters, digits and underscores from `start` on.
spec fn is_whole_name(line: [u8], start: Int, name: [u8]) -> Bool {
  end = start + name.size
  0 <= start
    and end <= line.size
    and line[start..end] == name
    and every at in start..end { is_in_a_name(line[at]) }
    and (end == line.size or not is_in_a_name(line[end]))
}

spec fn is_in_a_name(byte: u8) -> Bool { byte is 'a'..='z' | 'A'..='Z' | '0'..='9' | '_' }

// Whether some estimate would come to 8 EiB if every step had it.
spec fn is_too_large(upload_size: Int, declarations: [Declaration]) -> Bool {
  could_overflow(upload_size, declarations.size + 1)
    or any each in declarations { could_overflow(each.size else 0, declarations.size + 1) }
}

spec fn could_overflow(estimate: Int, step_count: Int) -> Bool {
  estimate * step_count > Int.max_value()
}

spec fn has_circle(declarations: [Declaration]) -> Bool {
  any circle: List<Size> { is_circle(declarations, circle) }
}

// Whether each of these declarations waits for the next, and the last for the first.
spec fn is_circle(declarations: [Declaration], circle: [Size]) -> Bool {
  circle.size > 0
    and every at in 1..circle.size { waits_for(declarations, circle[at - 1], circle[at]) }
    and waits_for(declarations, circle[circle.size - 1], circle[0])
}

spec fn waits_for(declarations: [Declaration], waiter: Int, awaited: Int) -> Bool {
  0 <= waiter < declarations.size
    and 0 <= awaited < declarations.size
    and (declarations[waiter].reads.has(declarations[awaited].name)
      or declarations[waiter].needs.has(declarations[awaited].name))
}

// Whether `positions` has each declaration once, after all those that it waits for.
spec fn is_in_order(declarations: [Declaration], positions: [Size]) -> Bool {
  positions.size == declarations.size
    and positions.all_distinct(each => each)
    and every position in 0..declarations.size { positions.has(position) }
    and every at, position in positions {
      position < declarations.size and every other in 0..declarations.size {
        if waits_for(declarations, position, other) { positions[..at].has(other) }
      }
    }
}
