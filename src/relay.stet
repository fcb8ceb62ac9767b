// Carries one stream from its source to a file and to the commands that read it.
import exec
import io
import net
import tasks
import ./process { Arrival, Interrupted, Process, StepFailed }

// `file` is a stream that was made in an earlier round.
pub type Source = upload | command(read Process) | file(read io.File)

// The pipe to one reader. `is_in_loop` says that it may be part of a jam (see loops.stet).
pub data Outlet { pipe: net.ConnId, is_in_loop: Bool }

// How long a loop may stand still before more of its stream is held in memory.
const patience = 250ms
const first_allowance = 1 << 20

// `backlog` has the chunks that some reader is still owed, and `position` counts the bytes that
// have been received. Another chunk is only received once the backlog is empty, which makes the
// slowest reader set the pace. But in a jam, the backlog may grow to `allowance` bytes.
type Relay {
  readers: List<Reader>,
  backlog: Deque<List<u8>> = Deque(),
  backlog_bytes: Int = 0,
  allowance: Int = 0,
  position: Size = 0,
  has_ended: Bool = false,
}

// A reader has been sent `chunk` whole chunks of the backlog, and `offset` bytes of the next.
type Reader { outlet: Outlet, chunk: Size = 0, offset: Size = 0 }

// Returns once the source has ended, and each reader has been sent all of it or has stopped
// reading. The source is read to its end even then, so that its writer isn't cut off. A failure
// leaves the readers' pipes open.
pub fn relay(source: Source, file: read io.File?, outlets: [Outlet]) {
  var state = Relay { readers: outlets.map(outlet => Reader { outlet }) }
  loop {
    if not tasks.yield_now() { fail Interrupted {} }
    state.send()
    if state.has_ended and state.readers.is_empty() { return }

    match state.wait(source) else continue {
      :bytes(bytes) => {
        if file is some(kept) { kept.write_at(state.position, bytes) }
        state.add(bytes)
      }
      :end => state.has_ended = true
      :interrupted => {}
      :failed(problem) => fail problem
    }
  }
}

fn Relay.add(edit self, take bytes: List<u8>) {
  @position += bytes.size
  @backlog_bytes += bytes.size
  @backlog.push_back(bytes)
}

// Sends what fits in each pipe, closes those that are done with, and drops what nobody is owed.
fn Relay.send(edit self) {
  var remaining = List<Reader>()
  for each in @readers {
    var reader = each
    is_reading = reader.send(@backlog)
    if is_reading and (@is_behind(reader) or not @has_ended) {
      remaining.push(reader)
    } else {
      Net.close(reader.outlet.pipe)
    }
  }

  @readers = remaining
  done = @readers.map(reader => reader.chunk).min() else @backlog.size
  for edit reader in @readers { reader.chunk -= done }
  for _ in 0..done {
    @backlog_bytes -= (@backlog.pop_front() else panic("a reader is never past the backlog")).size
  }
}

// Returns false if the reader has stopped reading.
fn Reader.send(edit self, backlog: Deque<List<u8>>) -> Bool {
  while backlog.get(@chunk) is some(bytes) {
    match Net.write_some(@outlet.pipe, bytes[@offset..]) {
      :sent(count) => @offset += count
      :closed => return false
      :secured => panic("a pipe has no TLS")
    }

    if @offset < bytes.size { break }
    @chunk += 1
    @offset = 0
  }

  true
}

fn Relay.is_behind(self, reader: Reader) -> Bool { reader.chunk < @backlog.size }

// Whether the readers that are behind may be waiting for one that has run dry.
fn Relay.may_be_jammed(self) -> Bool {
  not @has_ended
    and @readers.all(reader => reader.outlet.is_in_loop or not @is_behind(reader))
    and @readers.any(reader => reader.outlet.is_in_loop and not @is_behind(reader))
}

// Waits for the source, or for room in a full pipe. Returns none if the source wasn't asked.
fn Relay.wait(edit self, source: Source) -> Arrival? {
  position = @position
  full = @readers.filter(reader => @is_behind(reader)).map(reader => reader.outlet.pipe)
  if full.is_empty() { return receive(source, position) }

  if not @may_be_jammed() {
    _ = wait_for_room(full)
  } else if @backlog_bytes < @allowance {
    return tasks.race(() => receive(source, position), () => wait_for_room(full)).0
  } else if not tasks.limit_waits(patience, () => wait_for_room(full)) {
    @allowance = max(@backlog_bytes * 2, first_allowance)
  }

  none
}

// Returns false if the time ran out first.
fn wait_for_room(pipes: [net.ConnId]) -> Bool {
  match Exec.wait_for_any(pipes.map(pipe => exec.Awaited.writable(pipe))) {
    :ready(_) => true
    :timed_out | :canceled => false
    :unknown | :malformed => panic("a pipe that only this task uses can be waited for")
  }
}

fn receive(source: Source, position: Size) -> Arrival {
  match source {
    :upload => receive_upload()
    :command(process) => process.receive()
    :file(file) => {
      var at = position
      chunk = file.next_at(edit at) catch e { return unreadable("a parked stream", "{e.reason}") }
      if chunk is some(bytes) { :bytes(bytes) } else { :end }
    }
  }
}

fn receive_upload() -> Arrival {
  match Stdin.read(64 << 10) {
    :ok(bytes) => :bytes(bytes)
    :closed => :end
    :timed_out | :canceled => :interrupted
    :failed(cause) => unreadable("the upload", "{cause}")
    :malformed => unreadable("the upload", "the read broke off")
  }
}

fn unreadable(what: Str, reason: Str) -> Arrival {
  :failed(StepFailed { message: "can't read {what}: {reason}" })
}
