// draft.tests and delivery.tests use this disk and these helpers too.
import system { FakeDisk }
import ./destination { Value, Values }
import ./job { Job }
import ./samples { delivered, measure }

pub fn disk() -> FakeDisk {
  var disk = FakeDisk.new()
  disk.files["scratch/other"] = []
  disk.files["show/a"] = copy "earlier".bytes
  disk
}

with Fs, Disk, FileInfo, FileControl = disk()

// The upload (step 0) is parked for steps 2 and 3, which run in the second round.
pub fn prepared(
  edit storage: Storage,
  second: Setting,
  scratch: Path = "scratch",
  first: Setting = "show/a",
) -> Plan {
  plan = Plan.new(Job.new(1, [
    measure("peak", "upload"),
    delivered("a", "upload", "peak", file: first),
    delivered("b", "upload", "peak", file: second),
  ]))
  storage.prepare(plan, scratch)
  plan
}

pub fn peak_of(value: Str) -> Values { Map.of_pairs([("peak", Value(value))]) }

pub fn write(storage: Storage, id: Size, text: Str) {
  (storage.file(id) else panic("no file")).add(text)
}

test "a parked stream lasts until its last round ends, and the peak counts it with the drafts" {
  var storage = Storage.new()
  plan = prepared(edit storage, "show/b")
  write(storage, 0, "12345")
  expect storage.release(plan, 0) == []
  expect storage.file(0) is not none and storage.file(1) is none
  expect io.list_names("scratch") == ["other"]

  write(storage, 2, "new")
  storage.record_usage()
  expect storage.release(plan, 1) == [0]
  storage.record_usage()
  expect storage.file(0) is none and storage.peak == Usage { parked: 5, total: 8 }
}

fn complaint(second: Setting, scratch: Path = "scratch") -> Text {
  var storage = Storage.new(), message = "accepted"
  _ = prepared(edit storage, second, scratch) catch StorageError(e) { message = e.message }
  storage.discard()
  message
}

test "a path that won't work is found at the start, and leaves no draft" {
  expect complaint("show/../show/a") == "can't deliver show/../show/a: another step delivers it too"
  expect complaint("nowhere/b") == "can't deliver nowhere/b: no such file or folder"
  expect complaint("show/b", "nowhere") == "can't park upload in nowhere: no such file or folder"
  expect complaint("scratch").starts_with("can't deliver scratch: ")
  expect io.list_names("show") == ["a"]
}
