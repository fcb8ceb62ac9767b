// A file to deliver, which is written beside its destination, and the rules for what it may
// replace.
//
// A draft may replace a file or a link to one, and takes that file's permissions. It may also
// replace a link to nothing. It may not replace a folder, a pipe or a device, even through a link,
// or another of the run's own files. That's checked as soon as the name is known: when the draft is
// created for a plain name, and just before the rename for one that's filled in.
import file_details
import io
import ./destination { Destination }

pub type Draft {
  pub readonly file: io.File,
  pub readonly path: Path,
  pub readonly destination: Destination,
  checked_at: CheckTime,
}

type CheckTime = creation | rename

// By step.
pub type Drafts = Map<Size, Draft>

// Whether a rename could replace one of the run's own files. Creating the drafts has ruled that out
// if all of their names were known then.
pub type Clashes = ruled_out | possible(own_files: List<io.Stat>)

// A rename would have replaced one of the run's own finished files.
pub data Occupied {}

// With one `suffix` for all of a run's drafts, a second spelling of a destination fails with
// `exists`.
pub fn Draft.create(destination: Destination, suffix: Str) -> Draft {
  written = destination.written
  path: Path = "{written}.{suffix}.part"
  if destination.is_plain() {
    replacing = if is_dangling_link(written) { none } else { some(written) }
    Draft { file: io.create_new(path, replacing), path, destination, checked_at: :creation }
  } else {
    Draft { file: io.create_new(path, replacing: none), path, destination, checked_at: :rename }
  }
}

// Such a link has no permissions to pass on. If it can't be looked at, `io.create_new` says why.
fn is_dangling_link(path: Path) -> Bool {
  {
    io.stat_no_follow(path)?.kind is some(:link) and io.stat(path.any_links()) is none
  } catch _ {
    false
  }
}

// Does for a filled-in name what `io.create_new` did at the start for a plain one: it refuses all
// but a file, even through a link, and gives the draft that file's permissions.
pub fn prepare_to_replace(draft: io.File, to: Path) {
  claim before file_details.copy_permissions<io.File, io.File>(_, changed, _) {
    identical(changed, draft)
  }

  claim before file_details.set_metadata<io.File>(file: changed) { identical(changed, draft) }

  followed = to.any_links()
  earlier = file_details.metadata(followed, follow: true) else return
  if earlier.kind is :folder { fail io.error(to, :is_folder) }
  if earlier.kind is not :file { fail io.error(to, :not_file) }

  are_copied = file_details.copy_permissions(io.open(followed), draft) catch e {
    if e.reason is not :denied { fail e }
    false
  }

  // The draft's group may not be that file's, so it and everyone else get the rights that both had.
  if not are_copied {
    common = (earlier.mode >> 3) & earlier.mode & 0o7
    file_details.set_metadata(draft, mode: (earlier.mode & 0o700) | (common << 3) | common)
  }

  draft.sync()
}

pub fn clashes_among(drafts: Drafts) -> Clashes {
  if drafts.all((_, draft) => draft.checked_at is :creation) { return :ruled_out }
  :possible(drafts.map((_, draft) => draft.file.stat()))
}

// The caller has to sync the folder.
pub fn Draft.rename(self, to: Path, clashes: Clashes) {
  // It asks the system which file is at `to`, since two spellings may be one name.
  if clashes is :possible(own_files) and io.stat_no_follow(to) is some(there) {
    if own_files.any(own => own.is_same_file(there)) { fail Occupied {} }
  }

  if @checked_at is :rename { prepare_to_replace(@file, to) }
  io.rename(@path, to, durable: false)
}
