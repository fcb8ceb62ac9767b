// readonce [--dry-run] [--upload-size SIZE] [--disk-limit SIZE] [--scratch FOLDER] STEP... < UPLOAD
//
// Plans a podcast's processing, so that its steps stream together where they can.
import cli
import exec
import file_changes
import file_details
import io
import system
import tasks
import ./arguments
import ./checksums { Checksums, FirstRuns }
import ./delivery { DeliveryFailed }
import ./destination
import ./flows
import ./job
import ./plan { Plan }
import ./process
import ./relay
import ./report
import ./room { Ledger, Room }
import ./runner
import ./search { Choice }
import ./stopping
import ./storage { Storage, StorageError }

// The upload is only read, and a command only started, once the steps are known to have no circle.
claim before Stdin.read(_) { job.Job.new returned _ }
claim before process.Process.start(_, _, _, _) { job.Job.new returned _ }
claim never uses Stdin except [Stdin.read]

// Only the relay reads the upload, writes to a pipe or a file, or ends a command's input.
claim never uses Stdin except [relay.relay]
claim never uses Net.write except [relay.relay]
claim never uses Net.close except [relay.relay]
claim never uses io.File.write_at except [relay.relay]
claim never uses relay.relay except [flows.carry]

// There's one run, and it's of the job that the host declared.
claim before runner.run(plan, _) {
  not runner.run called
    and any job.Job.new(_, _) returned declared { identical(plan.job, declared) }
}

claim never uses job.Job.new except [arguments.read_request]

// The plan that's run, and that decides what's parked, is the one that the search chose.
claim before runner.run(plan, _) { is_chosen(plan) and Storage.prepare returned _ }
claim before Storage.prepare(_, plan, _) { is_chosen(plan) }
claim never uses file_changes.create_unnamed except [Storage.prepare]
claim never uses io.create_new except [Storage.prepare]

spec fn is_chosen(plan: Plan) -> Bool {
  any search.choose_plan(_, _) returned choice { identical(plan, choice.plan) }
}

// Commands are only started by the function that requires their measurements.
claim never uses exec.start except [runner.start_step]
claim never uses exec.start except [process.Process.start]
claim never uses process.Process.start except [runner.run]

// Nothing is delivered unless every round has succeeded.
claim before delivery.deliver(_, _) { runner.run returned _ }
claim never uses Storage.take_drafts except [delivery.deliver]
claim never uses io.rename except [delivery.deliver]
claim never uses file_details.copy_permissions except [delivery.deliver]
claim never uses file_details.set_metadata except [delivery.deliver]

// Once the renames have begun, no finished file is deleted.
claim before io.remove(_, _) { io.rename never called }

// There's no other way to replace, cut short or remove a file, or to open an old one for writing.
// The commands themselves can do as they like.
claim never uses files except [
  files.read,
  file_changes.create_unnamed,
  file_details.copy_permissions,
  file_details.set_metadata,
  io.create_new,
  io.File.resize,
  io.File.write_at,
  io.File.sync,
  io.rename,
  io.sync_parent,
  Storage.discard,
  exec.start,
]

// Only the runner releases parked streams, and they aren't lost by starting a second Storage.
claim never uses Storage.release except [runner.run]
claim never uses io.File.resize except [Storage.release]
claim before Storage.new() { not Storage.new called }

// There's one ledger of disk room, with the host's limit, and only these two functions change it.
claim before Ledger.new(limit) {
  not Ledger.new called
    and any arguments.read_request() returned request { limit == request.disk_limit }
}

claim never uses Room.reserve except [relay.relay]
claim never uses Room.give_back except [runner.give_room_back]

// Every run of a repeated step is compared with the same record, which only the relay adds to.
claim before FirstRuns.new() { not FirstRuns.new called }
claim never uses Checksums except [relay.relay]

// The exit codes, apart from 0.
const failed: u8 = 1
const refused: u8 = 2  // The upload hasn't been read.
const report_lost: u8 = 3

data RunFailure { exit_code: u8, message: Text }
type Outcome = done(report: Text) | failed(RunFailure)

fn complain(exit_code: u8, message: Str) -> u8 {
  io.report(exit_code, "readonce: {system.unquoted_line(message)}")
}

fn print(text: Str) -> u8 {
  io.write_stdout(text) catch e { return complain(report_lost, "the report was lost: {e}") }
  0
}

// Returns the report, or fails with an exit code and the reason.
fn run_and_deliver(plan: Plan, disk_limit: Size?, scratch: Path, edit storage: Storage) -> Text {
  proved require storage.has_no_files()

  claim if fails RunFailure(failure) and failure.exit_code == refused { Stdin.read never called }

  // The peak in the report is the one that the run recorded.
  claim before report.describe_run(_, _, peak) {
    any runner.run(_, used) returned _ { peak == used.peak }
  }

  // Files are named after this run's measurements.
  claim before delivery.deliver(_, given) {
    any runner.run(_, _) returned taken { identical(given, destination.values_of(taken)) }
  }

  storage.prepare(plan, scratch) catch e {
    fail RunFailure { exit_code: refused, message: e.message }
  }

  {
    measurements = with Room = Ledger.new(disk_limit), Checksums = FirstRuns.new() {
      runner.run(plan, edit storage)
    }

    storage.sync_drafts()

    // Syncing may have been slow, and this is the last chance to heed a signal.
    if not tasks.yield_now() { fail process.Interrupted {} }
    values = destination.values_of(measurements)
    report.describe_run(measurements, delivery.deliver(edit storage, values), storage.peak)
  } catch e {
    message: Text = match e {
      process.StepFailed(problem) => problem.message
      process.Interrupted(_) | io.Error { reason: :canceled, .. } => "interrupted"
      StorageError(problem) => problem.message
      DeliveryFailed(problem) => problem.message
      io.Error(problem) => "{problem}"
    }

    fail RunFailure { exit_code: failed, message }
  }
}

fn run(choice: Choice, disk_limit: Size?, scratch: Path) -> u8 {
  claim if result == refused { Stdin.read never called }

  (outcome, signal) = stopping.until_signal(() => {
    var storage = Storage.new()
    ending = Outcome.done(run_and_deliver(choice.plan, disk_limit, scratch, edit storage)) catch e {
      :failed(e)
    }

    storage.discard()

    // The message may say where finished files are, so it's printed while signals are still caught.
    if ending is :failed(failure) { _ = complain(failure.exit_code, failure.message) }
    ending
  })

  // A signal that came too late to stop the delivery doesn't make the run look failed.
  match outcome {
    :done(text) => print(report.describe_plan(choice, disk_limit) + text)
    :failed(failure) => {
      if signal is some(received) { Signals.exit_with_signal(received) }
      failure.exit_code
    }
  }
}

fn main() -> u8 {
  // After exit code 2, the host can still give the same pipe to another run.
  claim if result == 2 { Stdin.read never called }

  request = arguments.read_request() catch e {
    return match e {
      cli.Error(problem) => cli.report(problem)
      job.Refusal(refusal) => complain(refused, refusal.message)
    }
  }

  choice = search.choose_plan(request.job)
  if request.disk_limit is some(limit) {
    estimate = choice.plan.disk_use()
    if estimate > limit {
      return complain(
        refused,
        "the estimated peak disk use is {estimate} bytes, but --disk-limit is {limit} bytes",
      )
    }
  }

  if request.is_dry_run {
    print(report.describe_plan(choice, request.disk_limit))
  } else {
    run(choice, request.disk_limit, request.scratch)
  }
}
