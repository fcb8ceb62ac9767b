// A run's files. A parked stream is a file with no name, whose space the system frees however the
// program ends. A stream to deliver is a draft that's kept here until its delivery begins.
import codec
import file_changes
import io
import ./draft { Draft, Drafts }
import ./plan { Plan }

// Both maps are by step.
pub type Storage {
  parked: Map<Size, io.File> = Map(),
  pub readonly drafts: Drafts = Map(),
  pub readonly peak: Usage = Usage {},
}
  claim every id, _ in @parked { not @drafts.has(id) }

  // Once the files are made, only `release` closes one, until the whole Storage is discarded.
  claim every method except [prepare, release] { identical(@parked, old @parked) }
  claim every method except [prepare, take_drafts] { identical(@drafts, old @drafts) }
  claim every method except [record_usage] { @peak == old @peak }

// Bytes on disk: in parked streams alone, and in those and the files to deliver.
pub data Usage { parked: Int = 0, total: Int = 0 }

pub data StorageError { message: Text }

pub fn Storage.new() -> Storage { Storage {} }

pub spec fn Storage.has_no_files(self) -> Bool { @parked.is_empty() and @drafts.is_empty() }

spec fn is_new_draft(plan: Plan, id: Size, draft: Draft) -> Bool {
  plan.job.steps.get(id) is some(step)
    and step.destination is some(wanted)
    and identical(wanted, draft.destination)
    and any io.create_new(path, _) returned file {
      identical(path, draft.path) and identical(file, draft.file)
    }
}

// Makes every file now, so that a wrong path is found while the upload is still unread.
pub fn Storage.prepare(edit self, plan: Plan, scratch: Path) {
  proved require @has_no_files()

  // Just those streams are parked that a later round reads, unless they have a draft.
  claim every id, _ in @parked {
    plan.is_read_later(id) and plan.job.steps[id].destination is none
  }

  claim if succeeds {
    every id, _ in plan.job.steps {
      if plan.is_read_later(id) { @parked.has(id) or @drafts.has(id) }
    }
  }

  // A draft is a file that this run created, and is bound for its own step's destination.
  claim every id, draft in @drafts { is_new_draft(plan, id, draft) }
  claim if succeeds {
    every id, step in plan.job.steps { @drafts.has(id) == (step.destination is not none) }
  }

  suffix = codec.hex(Random.bytes(6))
  for id, step in plan.job.steps {
    if plan.is_parked(id) {
      @parked[id] = file_changes.create_unnamed(scratch) catch e {
        fail StorageError { message: "can't park {step.name} in {scratch.display()}: {e.reason}" }
      }
    }

    destination = step.destination else continue
    @drafts[id] = Draft.create(destination, suffix) catch e {
      reason = if e.reason is :exists { "another step delivers it too" } else { "{e.reason}" }
      fail StorageError { message: "can't deliver {destination.written.display()}: {reason}" }
    }
  }
}

// Where a step's stream is kept, if it's parked or delivered.
pub fn Storage.file(self, id: Size) -> read io.File? {
  // It's the step's own, so a stream is never left unwritten or written to another's file.
  claim (result is none) == not (@drafts.has(id) or @parked.has(id))
  claim if result is some(file) {
    (@drafts.get(id) is some(draft) and identical(file, draft.file))
      or (@parked.get(id) is some(parked) and identical(file, parked))
  }

  if @drafts.get(id) is some(draft) { return draft.file }
  @parked.get(id)
}

spec fn was_sized(file: io.File) -> Bool {
  any io.File.size(asked) returned _ { identical(asked, file) }
}

// The sum of the first `count` lengths that the system has given.
spec fn lengths_given(count: Int) -> Int {
  io.File.size.calls[..max(0, min(count, io.File.size.calls.size))].sum(call => call.result else 0)
}

// Files only grow during a round, so the peak is at the end of one.
pub fn Storage.record_usage(edit self) {
  // It asks the system for each file's length, once, and for the parked ones first.
  claim if succeeds {
    io.File.size.calls.size == @parked.size + @drafts.size
      and every _, file in @parked { was_sized(file) }
      and every _, draft in @drafts { was_sized(draft.file) }
  }

  claim before io.File.size(asked) {
    if io.File.size.calls.size < old @parked.size {
      any _, file in old @parked { identical(file, asked) }
    }
  }

  claim if succeeds {
    @peak.parked == max(old @peak.parked, lengths_given(@parked.size))
      and @peak.total == max(old @peak.total, lengths_given(@parked.size + @drafts.size))
  }

  var parked = 0, drafted = 0
  for _, file in @parked {
    invariant io.File.size.calls.size == @parked.size - _rest.size()
    invariant parked == lengths_given(io.File.size.calls.size)
    invariant every id, each in @parked { _rest.has(id) or was_sized(each) }

    parked += file.size()
  }

  for _, draft in @drafts {
    invariant io.File.size.calls.size == @parked.size + @drafts.size - _rest.size()
    invariant parked == lengths_given(@parked.size)
    invariant parked + drafted == lengths_given(io.File.size.calls.size)
    invariant every id, each in @drafts { _rest.has(id) or was_sized(each.file) }

    drafted += draft.file.size()
  }

  @peak = Usage { parked: max(@peak.parked, parked), total: max(@peak.total, parked + drafted) }
}

spec fn was_emptied(file: io.File) -> Bool {
  any io.File.resize(cut, size) returned _ { identical(cut, file) and size == 0 }
}

// Deletes the parked streams that no round after `round` reads, and returns their steps.
pub fn Storage.release(edit self, plan: Plan, round: Size) -> List<Size> {
  claim if succeeds {
    every id in result { @file(id) is none }
  }

  claim fails == (io.File.resize failed _)
  claim every id in 0..plan.last_uses.size {
    @parked.has(id) == ((old @parked).has(id) and (fails or plan.last_uses[id] > round))
  }

  claim before io.File.resize(cut, _) {
    any id, file in old @parked {
      identical(cut, file) and plan.last_uses.get(id) is some(last) and last <= round
    }
  }

  // A stream that's no longer counted takes no space.
  claim every id, file in old @parked { @parked.has(id) or was_emptied(file) }

  claim every id, file in @parked {
    (old @parked).get(id) is some(earlier) and identical(file, earlier)
  }

  // No step that has a run still to come loses a stream that it reads.
  claim every id, step in plan.job.steps {
    if any later: Size { later > round and plan.has_run(id, later) } {
      every stream in step.reads { @parked.has(stream) == (old @parked).has(stream) }
    }
  }

  // A dropped file may be closed on another thread, and would keep its space until then.
  for id, file in @parked {
    invariant every each, done in @parked {
      _rest.has(each)
        or (plan.last_uses.get(each) is some(last) and (last > round or was_emptied(done)))
    }

    if plan.last_uses[id] > round { continue }
    file.resize(0) catch e {
      fail StorageError { message: "can't delete the parked {plan.job.steps[id].name}: {e.reason}" }
    }
  }

  deleted = @parked.keys().filter(id => plan.last_uses[id] <= round)
  @parked.retain((id, _) => plan.last_uses[id] > round)
  deleted
}

// Makes the drafts durable. This comes before any is renamed, since a full disk may only show here.
pub fn Storage.sync_drafts(self) {
  for _, draft in @drafts { draft.file.sync() }
}

// Puts the drafts out of `discard`'s reach.
pub fn Storage.take_drafts(edit self) -> Drafts {
  claim identical(result, old @drafts) and @drafts.is_empty()

  replace(edit @drafts, Map())
}

// Removes the drafts of a run that stopped before its renames, even after a signal.
pub fn Storage.discard(take self) {
  claim before io.remove(removed, _) {
    any _, draft in old @drafts { identical(removed, draft.path) }
  }

  claim never uses files except [io.remove]

  for _, draft in @drafts {
    as_cleanup(() => io.remove(draft.path, durable: false)) catch e {
      Log.line("readonce: a draft is left behind: {e}")
    }
  }
}
