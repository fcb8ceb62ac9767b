import system
import ./storage { disk, peak_of, prepared, write }

with Fs, Disk, FileInfo, FileControl = disk()

test "a destination only changes when it's delivered" {
  var storage = Storage.new()
  _ = prepared(edit storage, "show/b")
  write(storage, 2, "new")
  expect io.read_text("show/a") == "earlier"

  is_delivered = each(true, false)
  if is_delivered {
    expect deliver(edit storage, Map()).map(each => each.size) == [3, 0]
  }

  storage.discard()
  expect io.list_names("show").join(" ") == if is_delivered { "a b" } else { "a" }
  expect io.read_text("show/a") == if is_delivered { "new" } else { "earlier" }
}

test "a draft that something else has removed isn't said to be kept" {
  var storage = Storage.new()
  _ = prepared(edit storage, "show/b")
  (a, b) = (storage.drafts[2].path.display(), storage.drafts[3].path.display())
  io.remove(storage.drafts[2].path)
  _ = deliver(edit storage, Map()) catch DeliveryFailed(e) {
    expect e.message
      == "can't deliver show/a: no such file or folder;"
        + " {a} is missing, and was for show/a; {b} is kept for show/b"
  }

  storage.discard()
  expect io.list_names("show").map(name => "show/{name}") == ["show/a", b]
}

test "a name that's too long once it's filled in is a failed rename" {
  var storage = Storage.new()
  _ = prepared(edit storage, `show/{peak}`)
  (draft, long) = (storage.drafts[3].path, "x".repeat(256))
  expect deliver(edit storage, peak_of(long)) fails DeliveryFailed {
    message: "can't deliver show/{long}: {system.FsError.invalid}, but show/a was delivered;"
      + " {draft.display()} is kept for show/{long}",
  }

  expect io.exists(draft)
}
