import random

data Pipe { writer: Size, reader: Size, is_full: Bool }

fn full(writer: Size, reader: Size) -> Pipe { Pipe { writer, reader, is_full: true } }

fn dry(writer: Size, reader: Size) -> Pipe { Pipe { writer, reader, is_full: false } }

const step_count = 6

// The streams that are found to be jammed.
fn jammed(pipes: [Pipe]) -> List<Size> {
  var state = Pipes.new(), steps = List.filled_by(step_count, step => Size(step))
  for step in steps {
    own = pipes.filter(pipe => pipe.writer == step)
    state.record(step, Readers {
      full: own.filter(pipe => pipe.is_full).map(pipe => pipe.reader),
      dry: own.filter(pipe => not pipe.is_full).map(pipe => pipe.reader),
    })
  }

  steps.filter(step => state.is_jammed(step))
}

test "a step that wants one branch while the other is full jams their source" {
  expect jammed([full(0, 1), dry(0, 1)]) == [0]
  expect jammed([full(0, 1), dry(0, 2), full(1, 3), dry(2, 3)]) == [0]
}

test "a step whose inputs are all full is only slow, even if another is waiting" {
  expect jammed([full(0, 1), full(0, 1), dry(0, 2), dry(0, 2)]) == []
  expect jammed([full(0, 1), full(0, 2), full(1, 3), full(2, 3), dry(1, 4), dry(2, 4)]) == []
}

test "a jam waits its turn while a slow step holds up the same stream" {
  expect jammed([full(0, 1), dry(0, 1), full(0, 2)]) == []
}

fn Pipe.waiter(self) -> Size {
  if @is_full { @writer } else { @reader }
}

fn Pipe.awaited(self) -> Size {
  if @is_full { @reader } else { @writer }
}

fn random_pipes(seed: Int) -> List<Pipe> {
  var rng = random.new(seed), pipes = List<Pipe>()
  for _ in 0..rng.below(12) {
    reader = Size(1 + rng.below(step_count - 1))
    pipes.push(Pipe { writer: Size(rng.below(reader)), reader, is_full: rng.below(2) == 0 })
  }

  pipes
}

// The steps that can never go on, if each waits for every dry input and every full output.
fn stuck_steps(pipes: [Pipe]) -> Set<Size> {
  var stuck = Set.of(List.filled_by(step_count, step => Size(step)))
  for _ in 0..step_count {
    stuck = Set.of(pipes.filter(pipe => stuck.has(pipe.awaited())).map(pipe => pipe.waiter()))
  }

  stuck
}

test "only stuck streams are jammed, and if every step is stuck, one that can flow is" (seed: Int) {
  pipes = random_pipes(seed)
  stuck = stuck_steps(pipes)
  expect jammed(pipes).all(stream => stuck.has(stream))

  // The other steps will end, and their pipes with them. Holding more of a stream then only helps
  // if its own step has input to work on.
  left = pipes.filter(pipe => stuck.has(pipe.writer) and stuck.has(pipe.reader))
  expect stuck.is_empty()
    or jammed(left).any(stream => left.all(pipe => pipe.reader != stream or pipe.is_full))
}

// The steps that may go on by themselves, if each needs just one of the pipes that it waits on.
fn hopeful_steps(pipes: [Pipe]) -> Set<Size> {
  var hopeful = Set.of(List.filled_by(step_count, step => Size(step)))
  hopeful.retain(step => pipes.all(pipe => pipe.waiter() != step))
  for _ in 0..step_count {
    hopeful.extend(pipes.filter(pipe => hopeful.has(pipe.awaited())).map(pipe => pipe.waiter()))
  }

  hopeful
}

test "no stream is jammed while a step that's at work may yet free it" (seed: Int) {
  pipes = random_pipes(seed)
  hopeful = hopeful_steps(pipes)
  expect jammed(pipes).all(stream => not hopeful.has(stream))
}
