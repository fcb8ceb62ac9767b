// Renames a run's finished drafts onto their destinations, or says where each file is if that
// fails.
import file_details
import io
import tasks
import ./destination { Values }
import ./draft { Clashes, Drafts, Occupied, clashes_among, prepare_to_replace }
import ./storage { Storage }

// Where one step's draft goes. `name` is that path as the host would write it.
pub data Delivery { step: Size, to: Path, name: Text, size: Size }

pub data DeliveryFailed { message: Text }

// The first `count` drafts were renamed, and `problem` says why the next wasn't.
data Renamed { count: Size, problem: Text? }

// Once the renames have begun, a signal doesn't stop them partway.
pub fn deliver(edit storage: Storage, values: Values) -> List<Delivery> {
  claim before io.rename(from, to, _) {
    any _, draft in old storage.drafts {
      identical(from, draft.path) and identical(to, draft.destination.path(values))
    }
  }

  // No value sends a file into another folder.
  claim before io.rename(from, to, _) {
    any _, draft in old storage.drafts {
      identical(from, draft.path) and draft.destination.allows(to)
    }
  }

  // Only a draft's permissions are changed, and never an earlier file's.
  claim before prepare_to_replace(changed, _) {
    any _, draft in old storage.drafts { identical(changed, draft.file) }
  }

  claim never uses file_details.copy_permissions except [prepare_to_replace]
  claim never uses file_details.set_metadata except [prepare_to_replace]

  claim identical(storage.drafts, old storage.drafts) or storage.drafts.is_empty()

  deliveries = storage.drafts.map((step, draft) => Delivery {
    step,
    to: draft.destination.path(values),
    name: draft.destination.display(values),
    size: draft.file.size(),
  })

  clashes = clashes_among(storage.drafts)

  // The upload can't be had again, so from here on a failure leaves the drafts where they are.
  drafts = storage.take_drafts()
  tasks.uncanceled(forever, () => rename_durably(drafts, deliveries, clashes))
  deliveries
}

// A durable rename can fail either before or after it has replaced a file, so the folders are
// synced separately. That's done even after a failure, since a draft that stays needs a durable
// name too.
fn rename_durably(drafts: Drafts, deliveries: [Delivery], clashes: Clashes) {
  renamed = rename_until_failure(drafts, deliveries, clashes)
  sync_problem = sync_folders(drafts, deliveries)
  problems = [renamed.problem, sync_problem].filter_map(problem => problem)
  if not problems.is_empty() {
    fail DeliveryFailed {
      message: problems.join("; ") + describe_whereabouts(drafts, deliveries, renamed.count),
    }
  }
}

fn rename_until_failure(drafts: Drafts, deliveries: [Delivery], clashes: Clashes) -> Renamed {
  for count, each in deliveries {
    drafts[each.step].rename(each.to, clashes) catch e {
      reason: Text = match e {
        io.Error(problem) => "{problem.reason}"
        Occupied(_) => "another step's file is there"
      }

      return Renamed { count, problem: "can't deliver {each.name}: {reason}" }
    }
  }

  Renamed { count: deliveries.size, problem: none }
}

// Tries every draft's folder, and returns the first problem.
fn sync_folders(drafts: Drafts, deliveries: [Delivery]) -> Text? {
  var problem: Text? = none
  for each in deliveries {
    io.sync_parent(drafts[each.step].path) catch e {
      problem = problem else "can't sync the folder of {each.name}: {e.reason}"
    }
  }

  problem
}

// The end of a failure's message, which says where every finished file is.
fn describe_whereabouts(drafts: Drafts, deliveries: [Delivery], renamed_count: Size) -> Text {
  var text = ""
  for each in deliveries[..renamed_count] { text.add(", but {each.name} was delivered") }
  for each in deliveries[renamed_count..] {
    text.add("; {describe_undelivered(drafts[each.step].path, each.name)}")
  }

  text
}

// A rename may have failed because something else removed the draft. One that can't be looked at
// may well be there.
fn describe_undelivered(draft: Path, name: Str) -> Text {
  is_there = io.exists(draft) catch _ { true }
  state = if is_there { "is kept" } else { "is missing, and was" }
  "{draft.display()} {state} for {name}"
}
