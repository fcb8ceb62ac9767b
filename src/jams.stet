// Tells a jam in a round's pipes from a step that's only slow. A step may want all of one branch of
// a stream first, while the other's full pipe holds up their common source. So a jam is a circle of
// waits: a writer waits for the reader of a full pipe, and the reader of a dry pipe may be waiting
// for its writer.
import graph

// The steps that still read a stream. The `full` ones are owed bytes that don't fit in their pipes,
// and the `dry` ones have been sent all that there is so far.
pub data Readers { full: List<Size>, dry: List<Size> }

pub shared port Jams = Pipes { record, is_jammed }

// By the step that writes the stream.
pub type Pipes { readers: Map<Size, Readers> = Map() }

pub fn Pipes.new() -> Pipes { Pipes {} }

pub fn Pipes.record(edit self, stream: Size, take readers: Readers) { @readers[stream] = readers }

// Whether each reader that holds this stream up may be waiting, through any number of steps, for
// one that wants more of it.
pub fn Pipes.is_jammed(self, stream: Size) -> Bool {
  var waiters = Map<Size, List<Size>>()
  for writer, readers in @readers {
    waiters.get_or_insert(writer, []).extend(readers.dry)
    for reader in readers.full { waiters.get_or_insert(reader, []).push(writer) }
  }

  own = @readers.get(stream) else return false
  starved = graph.reachable(own.dry, step => waiters.get(step) else [])
  not own.full.is_empty() and own.full.all(reader => starved.has(reader))
}
