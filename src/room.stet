// Keeps a run's files within the disk limit. A write may wait, and let another begin, so each
// reserves its room first.

pub shared port Room = Ledger { reserve, give_back }

// `lengths` is by stream, and has how long its file may be.
pub type Ledger { pub readonly limit: Size?, lengths: Map<Size, Size> = Map(), used: Int = 0 }
  claim @used == @lengths.values().sum()
  claim if @limit is some(most) { @used <= most }
  claim every method { @limit == old @limit }

pub fn Ledger.new(limit: Size?) -> Ledger {
  claim result.limit == limit and result.lengths.is_empty()

  Ledger { limit }
}

spec fn Ledger.length(self, stream: Size) -> Int { @lengths.get(stream) else 0 }

// Lets the stream's file be `length` bytes long, or returns false if there's no room for that.
pub fn Ledger.reserve(edit self, stream: Size, length: Size) -> Bool {
  claim result == if @limit is some(most) { old @used - (old self).length(stream) + length <= most }
  claim every each: Size {
    @length(each) == if result and each == stream { length } else { (old self).length(each) }
  }

  used = @used - (@lengths.get(stream) else 0) + length
  if @limit is some(most) and used > most { return false }
  @lengths[stream] = length
  @used = used
  true
}

pub fn Ledger.give_back(edit self, stream: Size) {
  claim every each: Size {
    @length(each) == if each == stream { 0 } else { (old self).length(each) }
  }

  if @lengths.swap_remove(stream) is some(length) { @used -= length }
}
