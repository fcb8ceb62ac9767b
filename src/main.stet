// readonce [--dry-run] [--upload-size SIZE] [--scratch FOLDER] STEP... < UPLOAD
//
// Plans a podcast's processing, so that its steps stream together where they can.
import cli
import io
import system
import ./arguments
import ./job
import ./process
import ./report
import ./runner
import ./search { Choice }
import ./storage { Storage, StorageError }

// The exit codes, apart from 0.
const failed: u8 = 1
const refused: u8 = 2  // The upload hasn't been read.
const report_lost: u8 = 3

fn complain(exit_code: u8, message: Str) -> u8 {
  io.report(exit_code, "readonce: {system.unquoted_line(message)}")
}

fn print(text: Str) -> u8 {
  io.write_stdout(text) catch e { return complain(report_lost, "the report was lost: {e}") }
  0
}

fn carry_out(choice: Choice, scratch: Path, edit storage: Storage) -> u8 {
  storage.prepare(choice.plan, scratch) catch e { return complain(refused, e.message) }
  (measurements, deliveries) = {
    taken = runner.run(choice.plan, edit storage)
    storage.sync_drafts()
    (taken, storage.deliver())
  } catch e {
    return match e {
      process.StepFailed(problem) => complain(failed, problem.message)
      process.Interrupted(_) => complain(failed, "interrupted")
      StorageError(problem) => complain(failed, problem.message)
      io.Error(problem) => complain(failed, "{problem}")
    }
  }

  print(report.describe_plan(choice) + report.describe_run(measurements, deliveries, storage.peak))
}

fn main() -> u8 {
  request = arguments.read_request() catch e {
    return match e {
      cli.Error(problem) => cli.report(problem)
      job.Refusal(refusal) => complain(refused, refusal.message)
    }
  }

  choice = search.choose_plan(request.job)
  if request.is_dry_run { return print(report.describe_plan(choice)) }

  var storage = Storage.new()
  exit_code = carry_out(choice, request.scratch, edit storage)
  storage.discard()
  exit_code
}
