import file_details
import system { FakeDisk }
import ./delivery { DeliveryFailed, deliver }
import ./destination { Value, Values }
import ./job { Job }
import ./samples { delivered, measure }

fn disk() -> FakeDisk {
  var disk = FakeDisk.new()
  disk.files["scratch/other"] = []
  disk.files["show/a"] = copy "earlier".bytes
  disk
}

with Fs, Disk, FileInfo, FileControl = disk()

// The upload (step 0) is parked for steps 2 and 3, which run in the second round.
fn prepared(
  edit storage: Storage,
  second: Setting,
  scratch: Path = "scratch",
  first: Setting = "show/a",
) -> Plan {
  plan = Plan.new(Job.new(1, [
    measure("peak", "upload"),
    delivered("a", "upload", "peak", file: first),
    delivered("b", "upload", "peak", file: second),
  ]))
  storage.prepare(plan, scratch)
  plan
}

fn Storage.write(self, id: Size, text: Str) { (@file(id) else panic("no file")).add(text) }

test "a parked stream lasts until its last round ends, and the peak counts it with the drafts" {
  var storage = Storage.new()
  plan = prepared(edit storage, "show/b")
  storage.write(0, "12345")
  expect storage.release(plan, 0) == []
  expect storage.file(0) is not none and storage.file(1) is none
  expect io.list_names("scratch") == ["other"]

  storage.write(2, "new")
  storage.record_usage()
  expect storage.release(plan, 1) == [0]
  storage.record_usage()
  expect storage.file(0) is none and storage.peak == Usage { parked: 5, total: 8 }
}

test "a destination only changes when it's delivered" {
  var storage = Storage.new()
  _ = prepared(edit storage, "show/b")
  storage.write(2, "new")
  expect io.read_text("show/a") == "earlier"

  is_delivered = each(true, false)
  if is_delivered {
    expect deliver(edit storage, Map()).map(each => each.size) == [3, 0]
  }

  storage.discard()
  expect io.list_names("show").join(" ") == if is_delivered { "a b" } else { "a" }
  expect io.read_text("show/a") == if is_delivered { "new" } else { "earlier" }
}

test "a draft that something else has removed isn't said to be kept" {
  var storage = Storage.new()
  _ = prepared(edit storage, "show/b")
  (a, b) = (storage.drafts[2].path.display(), storage.drafts[3].path.display())
  io.remove(storage.drafts[2].path)
  _ = deliver(edit storage, Map()) catch DeliveryFailed(e) {
    expect e.message
      == "can't deliver show/a: no such file or folder;"
        + " {a} is missing, and was for show/a; {b} is kept for show/b"
  }

  storage.discard()
  expect io.list_names("show").map(name => "show/{name}") == ["show/a", b]
}

fn complaint(second: Setting, scratch: Path = "scratch") -> Text {
  var storage = Storage.new(), message = "accepted"
  _ = prepared(edit storage, second, scratch) catch StorageError(e) { message = e.message }
  storage.discard()
  message
}

test "a path that won't work is found at the start, and leaves no draft" {
  expect complaint("show/../show/a") == "can't deliver show/../show/a: another step delivers it too"
  expect complaint("nowhere/b") == "can't deliver nowhere/b: no such file or folder"
  expect complaint("show/b", "nowhere") == "can't park upload in nowhere: no such file or folder"
  expect complaint("scratch").starts_with("can't deliver scratch: ")
  expect io.list_names("show") == ["a"]
}

fn peak_of(value: Str) -> Values { Map.of_pairs([("peak", Value(value))]) }

test "a name that's too long once it's filled in is a failed rename" {
  var storage = Storage.new()
  _ = prepared(edit storage, `show/{peak}`)
  (draft, long) = (storage.drafts[3].path, "x".repeat(256))
  expect deliver(edit storage, peak_of(long)) fails DeliveryFailed {
    message: "can't deliver show/{long}: {system.FsError.invalid}, but show/a was delivered;"
      + " {draft.display()} is kept for show/{long}",
  }

  expect io.exists(draft)
}

test "what has the name as it was written isn't in the way" {
  io.make_folders(`show/{peak}`)
  var storage = Storage.new()
  _ = prepared(edit storage, `show/{peak}`)
  expect deliver(edit storage, peak_of("b")).map(each => each.name) == ["show/a", "show/b"]
  expect io.list_names("show") == ["a", "b", `{peak}`]
}

test "a finished file isn't replaced by another whose name comes to the same, however it's spelled" {
  Fs.ignores_case = true
  file_details.make_symlink("show", "alias")
  (first, second, value): (Setting, Setting, Str) = each(
    ("show/a", `show/{peak}`, "a"),
    (`show/{peak}`, "show/a", "a"),
    (`show/a{peak}`, `show/{peak}a`, "a"),
    ("show/a", `show/{peak}`, "A"),
    ("show/a", `alias/{peak}`, "a"),
  )

  var storage = Storage.new()
  _ = prepared(edit storage, second, first: first)
  storage.write(2, "first")
  storage.write(3, "second")
  (a, b) = (storage.drafts[2].destination, storage.drafts[3].destination)
  (draft, values) = (storage.drafts[3].path, peak_of(value))
  expect deliver(edit storage, values) fails DeliveryFailed {
    message: "can't deliver {b.display(values)}: another step's file is there,"
      + " but {a.display(values)} was delivered; {draft.display()} is kept for {b.display(values)}",
  }

  storage.discard()
  expect io.read_text(a.path(values)) == "first" and io.read_text(draft) == "second"
}

test "a value that names another step's draft doesn't replace it" {
  var storage = Storage.new()
  _ = prepared(edit storage, "show/b", first: `show/{peak}`)
  storage.write(3, "second")
  draft = storage.drafts[3].path
  expect deliver(edit storage, peak_of(draft.display().trim_prefix("show/"))) fails DeliveryFailed {
    ..,
  }

  expect io.read_text(draft) == "second"
}

test "a link to another of the run's files is replaced like any link" {
  file_details.make_symlink("a", "show/b")
  var storage = Storage.new()
  _ = prepared(edit storage, `show/{peak}`)
  storage.write(2, "first")
  storage.write(3, "second")
  _ = deliver(edit storage, peak_of("b"))
  expect io.read_text("show/a") == "first" and io.read_text("show/b") == "second"
}

fn mode_of(path: Path) -> Int? { file_details.metadata(path, follow: false)?.mode }

test "a file under a filled-in name takes the permissions of the one that it replaces" {
  // The last can't be opened, so only the rights that its group shares with everyone are kept.
  (before, after) = each((0o600, 0o600), (0o664, 0o664), (0o444, 0o444), (0o264, 0o244))
  io.save("scratch/target", "earlier")
  file_details.chmod("scratch/target", before)
  if each(true, false) {
    file_details.make_symlink("../scratch/target", "show/b")
  } else {
    io.rename("scratch/target", "show/b", durable: false)
  }

  var storage = Storage.new()
  _ = prepared(edit storage, `show/{peak}`)
  _ = deliver(edit storage, peak_of("b"))
  Disk.restart(each(0..4))
  expect mode_of("show/b") == after and io.stat("show/b")?.size == 0
}

test "a filled-in name that leads to a folder or a pipe is a failed rename" {
  io.make_folders("show/folder")
  file_details.make_symlink("../scratch", "show/link")
  file_details.make_pipe("show/pipe", 0o600)
  (name, reason): (Str, system.FsError) =
    each(("folder", :is_folder), ("link", :is_folder), ("pipe", :not_file))

  var storage = Storage.new()
  _ = prepared(edit storage, `show/{peak}`)
  draft = storage.drafts[3].path.display()
  expect deliver(edit storage, peak_of(name)) fails DeliveryFailed {
    message: "can't deliver show/{name}: {reason}, but show/a was delivered;"
      + " {draft} is kept for show/{name}",
  }
}

test "a filled-in name replaces a file on a disk whose modes can't be changed" {
  Fs.fixed_mode = 0o755
  io.save("show/b", "earlier")
  var storage = Storage.new()
  _ = prepared(edit storage, `show/{peak}`)
  _ = deliver(edit storage, peak_of("b"))
  expect io.read_text("show/b") == ""
}

// Returns the mode of the file that's delivered as show/b, or none if it's refused or its rename
// fails.
fn delivered_mode(name: Setting) -> Int? {
  var storage = Storage.new()
  {
    _ = prepared(edit storage, name)
    storage.write(3, "new")
    _ = deliver(edit storage, peak_of("b"))
  } catch _ {
    return none
  }

  expect io.read_text("show/b") == "new"
  mode_of("show/b")
}

test "a link is replaced just when it leads to a file or to nothing, under either kind of name" {
  io.save("scratch/private", "earlier")
  file_details.chmod("scratch/private", 0o600)
  file_details.make_pipe("scratch/pipe", 0o600)
  (target, mode): (Path, Int?) = each(
    ("gone", 0o644),
    ("2026/episode", 0o644),
    ("../scratch/gone/deeper/episode", 0o644),
    ("/gone/episode", 0o644),
    ("gone/", 0o644),
    ("gone/../a", 0o644),
    ("a/episode", 0o644),
    ("../scratch/private", 0o600),
    ("../scratch", none),
    ("../scratch/pipe", none),
    ("b", none),
  )

  is_chain = each(false, true)
  file_details.make_symlink(target, if is_chain { "show/next" } else { "show/b" })
  if is_chain { file_details.make_symlink("next", "show/b") }
  expect delivered_mode(each("show/b", `show/{peak}`)) == mode
  expect io.read_text("scratch/private") == "earlier" and not io.exists("show/gone")
}
