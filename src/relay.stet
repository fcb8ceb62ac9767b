// Carries one stream from its source to a file and to the commands that read it.
import io
import net
import tasks
import ./process { Arrival, Interrupted, Process, StepFailed }

// `file` is a stream that was made in an earlier round.
pub type Source = upload | command(read Process) | file(read io.File)

// Returns once the source has ended, and each reader has been sent all of it or has stopped
// reading. The source is read to its end even then, so that its writer isn't cut off. A failure
// leaves the readers' pipes open.
pub fn relay(source: Source, file: read io.File?, readers: [net.ConnId]) {
  var position: Size = 0, open = copy readers
  loop {
    if not tasks.yield_now() { fail Interrupted {} }
    match receive(source, position) {
      :bytes(bytes) => {
        if file is some(kept) { kept.write_at(position, bytes) }
        position += bytes.size
        open.retain(reader => send(reader, bytes))
      }
      :end => break
      :interrupted => fail Interrupted {}
      :failed(problem) => fail problem
    }
  }

  for reader in readers { Net.close(reader) }
}

// Returns false if the reader has stopped reading.
fn send(reader: net.ConnId, bytes: [u8]) -> Bool {
  match Net.write(reader, bytes) {
    :sent => true
    :closed | :malformed => false
    :timed_out | :canceled => fail Interrupted {}
  }
}

fn receive(source: Source, position: Size) -> Arrival {
  match source {
    :upload => receive_upload()
    :command(process) => process.receive()
    :file(file) => {
      var at = position
      chunk = file.next_at(edit at) catch e { return unreadable("a parked stream", "{e.reason}") }
      if chunk is some(bytes) { :bytes(bytes) } else { :end }
    }
  }
}

fn receive_upload() -> Arrival {
  match Stdin.read(64 << 10) {
    :ok(bytes) => :bytes(bytes)
    :closed => :end
    :timed_out | :canceled => :interrupted
    :failed(cause) => unreadable("the upload", "{cause}")
    :malformed => unreadable("the upload", "the read broke off")
  }
}

fn unreadable(what: Str, reason: Str) -> Arrival {
  :failed(StepFailed { message: "can't read {what}: {reason}" })
}
