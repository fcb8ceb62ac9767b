import system
import ./delivery { DeliveryFailed, deliver }
import ./storage { Storage, disk, peak_of, prepared, write }

with Fs, Disk, FileInfo, FileControl = disk()

test "what has the name as it was written isn't in the way" {
  io.make_folders(`show/{peak}`)
  var storage = Storage.new()
  _ = prepared(edit storage, `show/{peak}`)
  expect deliver(edit storage, peak_of("b")).map(each => each.name) == ["show/a", "show/b"]
  expect io.list_names("show") == ["a", "b", `{peak}`]
}

test "a finished file isn't replaced by another whose name comes to the same, however it's spelled" {
  Fs.ignores_case = true
  file_details.make_symlink("show", "alias")
  (first, second, value): (Setting, Setting, Str) = each(
    ("show/a", `show/{peak}`, "a"),
    (`show/{peak}`, "show/a", "a"),
    (`show/a{peak}`, `show/{peak}a`, "a"),
    ("show/a", `show/{peak}`, "A"),
    ("show/a", `alias/{peak}`, "a"),
  )

  var storage = Storage.new()
  _ = prepared(edit storage, second, first: first)
  write(storage, 2, "first")
  write(storage, 3, "second")
  (a, b) = (storage.drafts[2].destination, storage.drafts[3].destination)
  (draft, values) = (storage.drafts[3].path, peak_of(value))
  expect deliver(edit storage, values) fails DeliveryFailed {
    message: "can't deliver {b.display(values)}: another step's file is there,"
      + " but {a.display(values)} was delivered; {draft.display()} is kept for {b.display(values)}",
  }

  storage.discard()
  expect io.read_text(a.path(values)) == "first" and io.read_text(draft) == "second"
}

test "a value that names another step's draft doesn't replace it" {
  var storage = Storage.new()
  _ = prepared(edit storage, "show/b", first: `show/{peak}`)
  write(storage, 3, "second")
  draft = storage.drafts[3].path
  expect deliver(edit storage, peak_of(draft.display().trim_prefix("show/"))) fails DeliveryFailed {
    ..,
  }

  expect io.read_text(draft) == "second"
}

test "a link to another of the run's files is replaced like any link" {
  file_details.make_symlink("a", "show/b")
  var storage = Storage.new()
  _ = prepared(edit storage, `show/{peak}`)
  write(storage, 2, "first")
  write(storage, 3, "second")
  _ = deliver(edit storage, peak_of("b"))
  expect io.read_text("show/a") == "first" and io.read_text("show/b") == "second"
}

fn mode_of(path: Path) -> Int? { file_details.metadata(path, follow: false)?.mode }

test "a file under a filled-in name takes the permissions of the one that it replaces" {
  // The last can't be opened, so only the rights that its group shares with everyone are kept.
  (before, after) = each((0o600, 0o600), (0o664, 0o664), (0o444, 0o444), (0o264, 0o244))
  io.save("scratch/target", "earlier")
  file_details.chmod("scratch/target", before)
  if each(true, false) {
    file_details.make_symlink("../scratch/target", "show/b")
  } else {
    io.rename("scratch/target", "show/b", durable: false)
  }

  var storage = Storage.new()
  _ = prepared(edit storage, `show/{peak}`)
  _ = deliver(edit storage, peak_of("b"))
  Disk.restart(each(0..4))
  expect mode_of("show/b") == after and io.stat("show/b")?.size == 0
}

test "a filled-in name that leads to a folder or a pipe is a failed rename" {
  io.make_folders("show/folder")
  file_details.make_symlink("../scratch", "show/link")
  file_details.make_pipe("show/pipe", 0o600)
  (name, reason): (Str, system.FsError) =
    each(("folder", :is_folder), ("link", :is_folder), ("pipe", :not_file))

  var storage = Storage.new()
  _ = prepared(edit storage, `show/{peak}`)
  draft = storage.drafts[3].path.display()
  expect deliver(edit storage, peak_of(name)) fails DeliveryFailed {
    message: "can't deliver show/{name}: {reason}, but show/a was delivered;"
      + " {draft} is kept for show/{name}",
  }
}

test "a filled-in name replaces a file on a disk whose modes can't be changed" {
  Fs.fixed_mode = 0o755
  io.save("show/b", "earlier")
  var storage = Storage.new()
  _ = prepared(edit storage, `show/{peak}`)
  _ = deliver(edit storage, peak_of("b"))
  expect io.read_text("show/b") == ""
}

// Returns the mode of the file that's delivered as show/b, or none if it's refused or its rename
// fails.
fn delivered_mode(name: Setting) -> Int? {
  var storage = Storage.new()
  {
    _ = prepared(edit storage, name)
    write(storage, 3, "new")
    _ = deliver(edit storage, peak_of("b"))
  } catch _ {
    return none
  }

  expect io.read_text("show/b") == "new"
  mode_of("show/b")
}

test "a link is replaced just when it leads to a file or to nothing, under either kind of name" {
  io.save("scratch/private", "earlier")
  file_details.chmod("scratch/private", 0o600)
  file_details.make_pipe("scratch/pipe", 0o600)
  (target, mode): (Path, Int?) = each(
    ("gone", 0o644),
    ("2026/episode", 0o644),
    ("../scratch/gone/deeper/episode", 0o644),
    ("/gone/episode", 0o644),
    ("gone/", 0o644),
    ("gone/../a", 0o644),
    ("a/episode", 0o644),
    ("../scratch/private", 0o600),
    ("../scratch", none),
    ("../scratch/pipe", none),
    ("b", none),
  )

  is_chain = each(false, true)
  file_details.make_symlink(target, if is_chain { "show/next" } else { "show/b" })
  if is_chain { file_details.make_symlink("next", "show/b") }
  expect delivered_mode(each("show/b", `show/{peak}`)) == mode
  expect io.read_text("scratch/private") == "earlier" and not io.exists("show/gone")
}
