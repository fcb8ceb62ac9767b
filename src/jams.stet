// Tells a jam in a round's pipes from a step that's only slow. A step may want all of one branch of
// a stream first, while the other's full pipe holds up their common source. So a jam is a circle of
// waits with no way out: a writer waits for the reader of a full pipe, and the reader of a dry pipe
// may be waiting for its writer.
import graph

// The steps that still read a stream. The `full` ones are owed bytes that don't fit in their pipes,
// and the `dry` ones have been sent all that there is so far.
pub data Readers { full: List<Size>, dry: List<Size> }

pub shared port Jams = Pipes { record, is_jammed }

// By the step that writes the stream.
pub type Pipes { readers: Map<Size, Readers> = Map() }

pub fn Pipes.new() -> Pipes { Pipes {} }

pub fn Pipes.record(edit self, stream: Size, take readers: Readers) { @readers[stream] = readers }

// Whether the readers that hold this stream up, and all that they may be waiting for through any
// number of steps, may be waiting for a reader that wants more of it.
pub fn Pipes.is_jammed(self, stream: Size) -> Bool {
  var awaited = Map<Size, List<Size>>(), waiters = Map<Size, List<Size>>()
  for (waiter, step) in @waits() {
    awaited.get_or_insert(waiter, []).push(step)
    waiters.get_or_insert(step, []).push(waiter)
  }

  own = @readers[stream]
  in_the_way = graph.reachable(own.full, step => awaited.get(step) else [])
  starved = graph.reachable(own.dry, step => waiters.get(step) else [])
  not in_the_way.is_empty() and starved.has_all(in_the_way)
}

// For each pipe, the step that may be waiting on it, and the step that it would be waiting for.
fn Pipes.waits(self) -> List<(Size, Size)> {
  var waits = List<(Size, Size)>()
  for writer, readers in @readers {
    for reader in readers.full { waits.push((writer, reader)) }
    for reader in readers.dry { waits.push((reader, writer)) }
  }

  waits
}
