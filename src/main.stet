// readonce [--dry-run] [--upload-size SIZE] [--scratch FOLDER] STEP... < UPLOAD
//
// Plans a podcast's processing, so that its steps stream together where they can.
import cli
import io
import system
import ./arguments
import ./job
import ./report
import ./search

// The exit codes, apart from 0.
const refused: u8 = 2  // The upload hasn't been read.
const report_lost: u8 = 3

fn complain(exit_code: u8, message: Str) -> u8 {
  io.report(exit_code, "readonce: {system.unquoted_line(message)}")
}

fn print(text: Str) -> u8 {
  io.write_stdout(text) catch e { return complain(report_lost, "the report was lost: {e}") }
  0
}

fn main() -> u8 {
  request = arguments.read_request() catch e {
    return match e {
      cli.Error(problem) => cli.report(problem)
      job.Refusal(refusal) => complain(refused, refusal.message)
    }
  }

  if not request.is_dry_run { return complain(refused, "only --dry-run works so far") }
  print(report.describe_plan(search.choose_plan(request.job)))
}
