// Carries one stream from its source to a file and to the commands that read it.
part relay_rules

import exec
import io
import net
import sha256 { Sha256 }
import tasks
import ./checksums { Checksums }
import ./jams { Jams, Readers }
import ./process { Arrival, Interrupted, Process, StepFailed }
import ./room { Room }

// `file` is a stream that was made in an earlier round.
pub type Source = upload | command(read Process) | file(read io.File)

// The pipe to one reader, and that reader's step.
pub data Outlet { pipe: net.ConnId, step: Size }

// The stream's file would have passed the disk limit.
pub data OverLimit {}

pub fn OverLimit.as_failure_of(self, step: Str) -> StepFailed {
  unwritable(step, "that would pass --disk-limit")
}

// A repeated step didn't write the same bytes as in its first run.
pub data Differed {}

pub fn Differed.as_failure_of(self, step: Str, round: Size) -> StepFailed {
  StepFailed { message: "{step} ran again in round {round + 1}, and its output differed" }
}

pub fn unwritable(step: Str, reason: Str) -> StepFailed {
  StepFailed { message: "can't write {step} to disk: {reason}" }
}

// How long a jam may stand still before more of its stream is held in memory.
const patience = 250ms
const first_allowance = 1 << 20

// `backlog` has the chunks that some reader is still owed, and `position` counts the bytes that
// have been received. Another chunk is only received once the backlog is empty, which makes the
// slowest reader set the pace. But in a jam, the backlog may grow to `allowance` bytes.
type Relay {
  readers: List<Reader>,
  backlog: Deque<List<u8>> = Deque(),
  backlog_bytes: Int = 0,
  allowance: Int = 0,
  position: Size = 0,
  has_ended: Bool = false,
}
  claim @backlog_bytes == @backlog.items().sum(bytes => bytes.size)
  claim have_own_pipes(@readers)
  claim every reader in @readers { reader.is_within(@backlog.items()) }

// A reader has been sent `chunk` whole chunks of the backlog, and `offset` bytes of the next.
type Reader { outlet: Outlet, chunk: Size = 0, offset: Size = 0 }

// Returns once the source has ended, and each reader has been sent all of it or has stopped
// reading. The source is read to its end even then, so that its writer isn't cut off. A failure
// leaves the readers' pipes open.
pub fn relay(
  stream: Size,
  source: Source,
  file: read io.File?,
  outlets: [Outlet],
  is_repeated: Bool = false,
) {
  require every j in 0..outlets.size {
    every i in 0..j { outlets[i].pipe != outlets[j].pipe }
  }

  // Each reader is sent the stream from its start, with nothing skipped, repeated or out of order.
  claim every outlet in outlets { sent_to(outlet.pipe).is_prefix_of(received()) }

  // Its input only ends once it has had the whole stream or has stopped reading, and then it does.
  claim before Net.close(pipe) { is_done(pipe.id(), received(), receive returned :end) }
  claim if succeeds {
    receive returned :end and every outlet in outlets {
      is_done(outlet.pipe, received(), true) and was_closed(outlet.pipe)
    }
  }

  claim never uses Net.write except [write]

  // It reads that source alone, from where it had got to, and never past the end.
  claim before receive(asked, position) {
    identical(asked, source) and position == received().size and not receive returned :end
  }

  claim never uses Stdin except [receive]
  claim never uses Net.read except [receive]
  claim if succeeds and source is :command(writer) { writer.has_succeeded() }

  // The file gets each piece once, at its place in the stream.
  claim before io.File.write_at(written, at, bytes) {
    file is some(kept)
      and identical(written, kept)
      and io.File.write_at.calls.size == pieces_received() - 1
      and last receive returned :bytes(piece)
      and bytes == piece
      and at + bytes.size == received().size
  }

  claim if succeeds and file is not none {
    io.File.write_at.calls.size == pieces_received() and io.File.write_at never failed
  }

  // Nothing is written until there's room for it, and it only gives up if there's none.
  claim before io.File.write_at(_, at, bytes) {
    last Room.reserve(asked, length) returned true and asked == stream and length == at + bytes.size
  }

  claim before Room.reserve(asked, length) { asked == stream and length == received().size }
  claim if fails OverLimit { Room.reserve returned false }

  // A repeated stream doesn't end, for its readers or the caller, unless it matches its first run.
  claim before Checksums.matches_first(step, digest) {
    step == stream and receive returned :end and digest == sha256.sha256_of(received())
  }

  claim if succeeds and is_repeated { Checksums.matches_first returned true }
  claim before Net.close(pipe) {
    if is_repeated {
      has_stopped_reading(pipe.id()) or Checksums.matches_first returned true
    }
  }

  claim if fails Differed { Checksums.matches_first returned false }

  var checksum = Sha256.new()
  var state = Relay { readers: outlets.map(outlet => Reader { outlet }) }
  loop {
    invariant if is_repeated { checksum.has_input(received()) }
    invariant if is_repeated and state.has_ended { Checksums.matches_first returned true }
    invariant file is none or io.File.write_at.calls.size == pieces_received()
    invariant if state.has_ended and source is :command(writer) { writer.has_succeeded() }
    invariant state.position == received().size and state.has_ended == (receive returned :end)
    invariant every reader in state.readers {
      sent_to(reader.outlet.pipe) + reader.owed(state.backlog.items()) == received()
    }

    invariant every outlet in outlets {
      serves(state.readers, outlet.pipe)
        or (sent_to(outlet.pipe).is_prefix_of(received())
          and was_closed(outlet.pipe)
          and is_done(outlet.pipe, received(), state.has_ended))
    }

    if not tasks.yield_now() { fail Interrupted {} }
    state.send()
    prove every outlet in outlets { sent_to(outlet.pipe).is_prefix_of(received()) }

    // Each reader of a file has a relay of its own, so none waits for another.
    if source is not :file(_) { Jams.record(stream, state.waiting_readers()) }
    if state.has_ended and state.readers.is_empty() { return }

    spec so_far = received()
    match state.wait(stream, source) else continue {
      :bytes(bytes) => {
        if file is some(kept) {
          if not Room.reserve(stream, state.position + bytes.size) { fail OverLimit {} }
          kept.write_at(state.position, bytes)
        }

        if is_repeated {
          spec before = checksum
          checksum.add(bytes)
          proof checksum.add_appends_input(before, so_far, bytes)
        }

        state.add(bytes)
      }
      :end => {
        if is_repeated and not Checksums.matches_first(stream, checksum.digest()) {
          fail Differed {}
        }

        state.has_ended = true
      }
      :interrupted => {}
      :failed(problem) => fail problem
    }
  }
}

fn Relay.add(edit self, take bytes: List<u8>) {
  claim every reader in @readers {
    reader.owed(@backlog.items()) == reader.owed((old @backlog).items()) + old bytes
  }

  // A short read leaves most of its buffer empty, and the allowance only counts the bytes.
  bytes.shrink_to_fit()
  @position += bytes.size
  @backlog_bytes += bytes.size
  @backlog.push_back(bytes)
}

// Sends what fits in each pipe, closes those that are done with, and drops what nobody is owed.
fn Relay.send(edit self) {
  claim @position == old @position and @has_ended == old @has_ended
  claim every pipe: net.ConnId { serves(old @readers, pipe) or sent_to(pipe).is_empty() }
  claim every reader in @readers { (old self).has_advanced(reader, @backlog.items()) }
  claim every reader in old @readers {
    serves(@readers, reader.outlet.pipe) or (old self).has_dismissed(reader)
  }

  claim if @has_ended {
    every reader in @readers { reader.chunk < @backlog.size }
  }

  claim before Net.close(pipe) {
    any reader in old @readers {
      identical(reader.outlet.pipe, pipe.id())
        and is_done(pipe.id(), reader.owed((old @backlog).items()), old @has_ended)
    }
  }

  var remaining = List<Reader>()
  for at, each in @readers {
    invariant every pipe: net.ConnId { serves(@readers[..at], pipe) or sent_to(pipe).is_empty() }
    invariant every reader in remaining {
      serves(@readers[..at], reader.outlet.pipe) and reader.is_within(@backlog.items())
    }

    invariant every reader in @readers[..at] {
      serves(remaining, reader.outlet.pipe) or @has_dismissed(reader)
    }

    prove not serves(@readers[..at], each.outlet.pipe)
    var reader = each
    is_reading = reader.send(@backlog)
    if is_reading and (@is_behind(reader) or not @has_ended) {
      remaining.push(reader)
    } else {
      Net.close(reader.outlet.pipe)
    }
  }

  @readers = remaining
  @drop_sent_chunks()
}

fn Relay.drop_sent_chunks(edit self) {
  claim @readers.size == old @readers.size
  claim every at, reader in @readers {
    earlier = (old @readers)[at]
    identical(reader.outlet, earlier.outlet)
      and reader.owed(@backlog.items()) == earlier.owed((old @backlog).items())
      and @backlog.size - reader.chunk == old @backlog.size - earlier.chunk
  }

  done = @readers.map(reader => reader.chunk).min() else @backlog.size
  for edit reader in @readers { reader.chunk -= done }
  for count in 0..done {
    invariant count <= old @backlog.size and @backlog.items() == (old @backlog).items()[count..]

    @backlog_bytes -= (@backlog.pop_front() else panic("a reader is never past the backlog")).size
  }
}

// Returns false if the reader has stopped reading.
fn Reader.send(edit self, backlog: Deque<List<u8>>) -> Bool {
  proved require @is_within(backlog.items())
  claim @is_within(backlog.items()) and identical(@outlet, old @outlet)
  claim sent_to(@outlet.pipe) + @owed(backlog.items()) == (old self).owed(backlog.items())
  claim every other: net.ConnId { identical(other, @outlet.pipe) or sent_to(other).is_empty() }
  claim result or has_stopped_reading(@outlet.pipe)

  while backlog.get(@chunk) is some(bytes) {
    invariant @is_within(backlog.items()) and identical(@outlet, old @outlet)
    invariant sent_to(@outlet.pipe) + @owed(backlog.items()) == (old self).owed(backlog.items())
    invariant every other: net.ConnId {
      identical(other, @outlet.pipe) or sent_to(other).is_empty()
    }

    @offset += write(@outlet.pipe, bytes[@offset..]).count else return false
    if @offset < bytes.size { break }
    @chunk += 1
    @offset = 0
  }

  true
}

// `count` is none if the reader has stopped reading. The rest is for claims, which can add up a
// function's results but not its arguments.
data Written { count: Size?, pipe: net.ConnId, bytes: ProofOnly<List<u8>> }

fn write(pipe: net.ConnId, bytes: [u8]) -> Written {
  claim Net.write_some.calls.size == 1 and identical(result.pipe, pipe)
  claim (result.count else 0) <= bytes.size and result.bytes == bytes[..result.count else 0]
  claim any Net.write_some(to, offered) returned answer {
    identical(to.id(), pipe)
      and offered == bytes
      and if answer is :sent(count) {
        result.count == count
      } else {
        answer is :closed and result.count is none
      }
  }

  match Net.write_some(pipe, bytes) {
    :sent(count) => Written { count: Size(count), pipe, bytes: proof_only(bytes[..count]) }
    :closed => Written { count: none, pipe, bytes: proof_only([]) }
    :secured => panic("a pipe has no TLS")
  }
}

fn Relay.is_behind(self, reader: Reader) -> Bool { reader.chunk < @backlog.size }

fn Relay.waiting_readers(self) -> Readers {
  Readers {
    full: @readers.filter(reader => @is_behind(reader)).map(reader => reader.outlet.step),
    dry: @readers.filter(reader => not @is_behind(reader)).map(reader => reader.outlet.step),
  }
}

// Waits for the source, or for room in a full pipe. Returns none if the source wasn't asked.
fn Relay.wait(edit self, stream: Size, source: Source) -> Arrival? {
  // What the source gives is never lost, even if a pipe wins the race.
  claim received() == process.bytes_in(result)

  position = @position
  full = @readers.filter(reader => @is_behind(reader)).map(reader => reader.outlet.pipe)
  if full.is_empty() { return receive(source, position) }

  // Only a reader that has run dry can be waiting for more of the stream.
  if @has_ended or full.size == @readers.size {
    _ = wait_for_room(full)
  } else if @backlog_bytes < @allowance {
    return tasks.race(() => receive(source, position), () => wait_for_room(full)).0
  } else if not tasks.limit_waits(patience, () => wait_for_room(full)) and Jams.is_jammed(stream) {
    @allowance = max(@backlog_bytes * 2, first_allowance)
  }

  none
}

// Returns false if the time ran out first.
fn wait_for_room(pipes: [net.ConnId]) -> Bool {
  match Exec.wait_for_any(pipes.map(pipe => exec.Awaited.writable(pipe))) {
    :ready(_) => true
    :timed_out | :canceled => false
    :unknown | :malformed => panic("a pipe that only this task uses can be waited for")
  }
}

fn receive(source: Source, position: Size) -> Arrival {
  // It asks its source once, and passes on the bytes or the end that it's given.
  claim Stdin.read.calls.size == if source is :upload { 1 } else { 0 }
  claim every Stdin.read(_) returned answer {
    (result is :end) == (answer is :closed)
      and process.bytes_in(result) == if answer is :ok(bytes) { bytes } else { [] }
  }

  claim Process.receive.calls.size == if source is :command(_) { 1 } else { 0 }
  claim every Process.receive(asked) returned answer {
    source is :command(writer) and identical(asked, writer) and result == answer
  }

  claim io.File.next_at.calls.size == if source is :file(_) { 1 } else { 0 }
  claim before io.File.next_at(asked, at) {
    source is :file(kept) and identical(asked, kept) and at == position
  }

  claim if io.File.next_at failed _ { result is :failed(_) }
  claim every io.File.next_at(_, _) returned answer {
    if answer is some(bytes) {
      result is :bytes(passed) and passed == bytes
    } else {
      result is :end
    }
  }

  match source {
    :upload => receive_upload()
    :command(process) => process.receive()
    :file(file) => {
      var at = position
      chunk = file.next_at(edit at) catch e { return unreadable("a parked stream", "{e.reason}") }
      if chunk is some(bytes) { :bytes(bytes) } else { :end }
    }
  }
}

fn receive_upload() -> Arrival {
  match Stdin.read(64 << 10) {
    :ok(bytes) => :bytes(bytes)
    :closed => :end
    :timed_out | :canceled => :interrupted
    :failed(cause) => unreadable("the upload", "{cause}")
    :malformed => unreadable("the upload", "the read broke off")
  }
}

fn unreadable(what: Str, reason: Str) -> Arrival {
  :failed(StepFailed { message: "can't read {what}: {reason}" })
}
