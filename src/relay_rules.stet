// The terms of the relay's claims.
part of relay

// These are about the calls that the claiming function has made so far.
spec fn received() -> [u8] {
  receive.calls.flat_map(call => process.bytes_in(call.result))
}

spec fn pieces_received() -> Int { receive.calls.count(call => call.result is some(:bytes(_))) }

spec fn sent_to(pipe: net.ConnId) -> [u8] {
  write.calls.flat_map(call => part_sent(call.result, pipe))
}

spec fn part_sent(written: Written?, pipe: net.ConnId) -> [u8] {
  if written is some(each) and identical(each.pipe, pipe) { each.bytes } else { [] }
}

spec fn has_stopped_reading(pipe: net.ConnId) -> Bool {
  any Net.write_some(to, _) returned :closed { identical(to.id(), pipe) }
}

spec fn was_closed(pipe: net.ConnId) -> Bool {
  any Net.close(closed) returned _ { identical(closed.id(), pipe) }
}

// Whether a reader needs no more: it has stopped reading, or has been sent `rest` and no more is to
// come.
spec fn is_done(pipe: net.ConnId, rest: [u8], has_ended: Bool) -> Bool {
  has_stopped_reading(pipe) or (has_ended and sent_to(pipe) == rest)
}

// The rest are about a relay's state.
spec fn Reader.is_within(self, backlog: [List<u8>]) -> Bool {
  if @chunk < backlog.size {
    @offset <= backlog[@chunk].size
  } else {
    @chunk == backlog.size and @offset == 0
  }
}

// The bytes that it has yet to be sent.
spec fn Reader.owed(self, backlog: [List<u8>]) -> [u8] {
  if @chunk >= backlog.size or not @is_within(backlog) { return [] }
  backlog[@chunk][@offset..] + backlog[@chunk + 1..].flat_map(bytes => bytes)
}

spec fn serves(readers: [Reader], pipe: net.ConnId) -> Bool {
  any reader in readers { identical(reader.outlet.pipe, pipe) }
}

spec fn have_own_pipes(readers: [Reader]) -> Bool {
  every j in 0..readers.size {
    every i in 0..j {
      not identical(readers[i].outlet.pipe, readers[j].outlet.pipe)
    }
  }
}

// Whether `later` is one of its readers, which has been sent just what it's no longer owed.
spec fn Relay.has_advanced(self, later: Reader, backlog: [List<u8>]) -> Bool {
  any reader in @readers {
    identical(reader.outlet.pipe, later.outlet.pipe)
      and sent_to(later.outlet.pipe) + later.owed(backlog) == reader.owed(@backlog.items())
  }
}

// Whether that reader's pipe has been closed, and rightly so.
spec fn Relay.has_dismissed(self, reader: Reader) -> Bool {
  pipe = reader.outlet.pipe
  owed = reader.owed(@backlog.items())
  was_closed(pipe) and sent_to(pipe).is_prefix_of(owed) and is_done(pipe, owed, @has_ended)
}
