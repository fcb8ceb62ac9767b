import random

data Pipe { writer: Size, reader: Size, is_full: Bool }

fn full(writer: Size, reader: Size) -> Pipe { Pipe { writer, reader, is_full: true } }

fn dry(writer: Size, reader: Size) -> Pipe { Pipe { writer, reader, is_full: false } }

const step_count = 6

// The streams that are found to be jammed.
fn jammed(pipes: [Pipe]) -> List<Size> {
  var state = Pipes.new(), steps = List.filled_by(step_count, step => Size(step))
  for step in steps {
    own = pipes.filter(pipe => pipe.writer == step)
    state.record(step, Readers {
      full: own.filter(pipe => pipe.is_full).map(pipe => pipe.reader),
      dry: own.filter(pipe => not pipe.is_full).map(pipe => pipe.reader),
    })
  }

  steps.filter(step => state.is_jammed(step))
}

test "a step that wants one branch while the other is full jams their source" {
  expect jammed([full(0, 1), dry(0, 1)]) == [0]
  expect jammed([full(0, 1), dry(0, 2), full(1, 3), dry(2, 3)]) == [0]
}

test "a step whose inputs are all full is only slow, even if another is waiting" {
  expect jammed([full(0, 1), full(0, 1), dry(0, 2), dry(0, 2)]) == []
  expect jammed([full(0, 1), full(0, 2), full(1, 3), full(2, 3), dry(1, 4), dry(2, 4)]) == []
}

test "a jam waits its turn while a slow step holds up the same stream" {
  expect jammed([full(0, 1), dry(0, 1), full(0, 2)]) == []
}

// The steps that can never go on, if each waits for every dry input and every full output.
fn stuck_steps(pipes: [Pipe]) -> Set<Size> {
  var stuck = Set.of(List.filled_by(step_count, step => Size(step)))
  for _ in 0..step_count {
    waiting = pipes.filter_map(pipe => {
      (waiter, awaited) = if pipe.is_full {
        (pipe.writer, pipe.reader)
      } else {
        (pipe.reader, pipe.writer)
      }

      if stuck.has(awaited) { some(waiter) } else { none }
    })

    stuck = Set.of(waiting)
  }

  stuck
}

test "only stuck streams are jammed, and if every step is stuck, one that can flow is" (seed: Int) {
  var rng = random.new(seed), pipes = List<Pipe>()
  for _ in 0..rng.below(12) {
    reader = Size(1 + rng.below(step_count - 1))
    pipes.push(Pipe { writer: Size(rng.below(reader)), reader, is_full: rng.below(2) == 0 })
  }

  stuck = stuck_steps(pipes)
  expect jammed(pipes).all(stream => stuck.has(stream))

  // The other steps will end, and their pipes with them. Holding more of a stream then only helps
  // if its own step has input to work on.
  left = pipes.filter(pipe => stuck.has(pipe.writer) and stuck.has(pipe.reader))
  expect stuck.is_empty()
    or jammed(left).any(stream => left.all(pipe => pipe.reader != stream or pipe.is_full))
}
