// A plan gives each step a round. The steps of one round run at the same time, joined by pipes, and
// a stream that's read in a later round is kept on disk until then, unless its step is repeated
// there. Rounds are numbered from 0.
//
// These lists each have an item for each step:
// - `first_runs` has the round in which it first runs. Such a list is also called a schedule.
// - `reruns` has the rounds in which it runs again, if it's repeated.
// - `last_runs` has the round in which it last runs, which is its first unless it's repeated.
// - `last_uses` has the last round that makes or reads its stream.
import ./job { Job, Step }

pub type Plan {
  pub readonly job: Job,
  pub readonly first_runs: List<Size>,
  pub readonly reruns: List<List<Size>>,
  pub readonly last_uses: List<Size>,
}
  claim is_schedule(@job.steps, @first_runs)
  claim follow_readers(@job.steps, @first_runs, @reruns)
  claim outlasts_readers(@job.steps, @first_runs, @reruns, @last_uses)
  claim ends_with_readers(@job.steps, @first_runs, @reruns, @last_uses)

// No step runs before the streams that it reads, and each runs after the measurements it needs.
pub spec fn is_schedule(steps: [Step], first_runs: [Size]) -> Bool {
  first_runs.size == steps.size
    and every id, step in steps { is_ready(step, first_runs, first_runs[id]) }
}

pub spec fn is_ready(step: Step, first_runs: [Size], round: Int) -> Bool {
  every stream in step.reads { stream < first_runs.size and first_runs[stream] <= round }
    and every measure in step.needs { measure < first_runs.size and first_runs[measure] < round }
}

spec fn has_run(first_runs: [Size], reruns: [List<Size>], id: Int, round: Size) -> Bool {
  first_runs.get(id) == round or (reruns.get(id) is some(later) and later.has(round))
}

spec fn is_read_in(
  steps: [Step],
  first_runs: [Size],
  reruns: [List<Size>],
  stream: Size,
  round: Size,
) -> Bool {
  any id, step in steps {
    step.reads.has(stream) and has_run(first_runs, reruns, id, round)
  }
}

// Whether each step runs once, or may be repeated and runs just when it's read.
spec fn follow_readers(steps: [Step], first_runs: [Size], reruns: [List<Size>]) -> Bool {
  first_runs.size == steps.size and reruns.size == steps.size and every id, step in steps {
    if not reruns[id].is_empty() {
      step.is_repeatable
        and step.output is :stream
        and step.destination is none
        and every round in reruns[id] { round > first_runs[id] }
        and every round: Size {
          has_run(first_runs, reruns, id, round) == is_read_in(steps, first_runs, reruns, id, round)
        }
    }
  }
}

spec fn outlasts_readers(
  steps: [Step],
  first_runs: [Size],
  reruns: [List<Size>],
  last_uses: [Size],
) -> Bool {
  last_uses.size == steps.size and every stream, last in last_uses {
    every round: Size {
      if is_read_in(steps, first_runs, reruns, stream, round) { round <= last }
    }
  }
}

spec fn ends_with_readers(
  steps: [Step],
  first_runs: [Size],
  reruns: [List<Size>],
  last_uses: [Size],
) -> Bool {
  every stream, last in last_uses {
    first_runs.get(stream) == last or is_read_in(steps, first_runs, reruns, stream, last)
  }
}

pub spec fn is_no_later(first_runs: [Size], limits: [Size]) -> Bool {
  first_runs.size <= limits.size and every id, round in first_runs { round <= limits[id] }
}

// `not_before` holds the first steps back, as for `schedule`, and `repeated` lists the steps to
// repeat where that's allowed. Any lists give a valid plan.
pub fn Plan.new(take job: Job, not_before: [Size] = [], repeated: [Size] = []) -> Plan {
  first_runs = schedule(job, not_before)
  reruns = find_reruns(job, first_runs, repeated)
  last_uses = find_last_uses(job, find_last_runs(first_runs, reruns))
  Plan { job, first_runs, reruns, last_uses }
}

// A step that nothing reads in its own round isn't repeated, since that run would be for nothing.
fn find_reruns(job: Job, first_runs: [Size], repeated: [Size]) -> List<List<Size>> {
  proved require is_schedule(job.steps, first_runs)
  claim follow_readers(job.steps, first_runs, result)

  var reruns = List.filled(first_runs.size, List<Size>())
  for id, step in reverse job.steps {
    invariant follow_readers(job.steps, first_runs, reruns)
    invariant every earlier in 0..id { reruns[earlier].is_empty() }

    if not (step.can_repeat() and repeated.has(id)) { continue }
    read_in = rounds_reading(job, first_runs, reruns, id)
    if read_in.has(first_runs[id]) {
      spec before = reruns
      reruns[id] = read_in.filter(round => round != first_runs[id])
      prove every stream in id..job.steps.size {
        every round: Size {
          is_read_in(job.steps, first_runs, reruns, stream, round)
            == is_read_in(job.steps, first_runs, before, stream, round)
        }
      }

      prove every round: Size { has_run(first_runs, reruns, id, round) == read_in.has(round) }
      prove every round in read_in { round >= first_runs[id] }
    }
  }

  reruns
}

fn rounds_reading(job: Job, first_runs: [Size], reruns: [List<Size>], stream: Size) -> List<Size> {
  claim every round: Size {
    result.has(round) == is_read_in(job.steps, first_runs, reruns, stream, round)
  }

  var found = List<Size>()
  for id, step in job.steps {
    invariant every round: Size {
      found.has(round) == is_read_in(job.steps[..id], first_runs, reruns, stream, round)
    }

    if step.reads.has(stream) { found += [first_runs[id]] + reruns[id] }
  }

  Set.of(found).keys()
}

fn find_last_runs(first_runs: [Size], reruns: [List<Size>]) -> List<Size> {
  claim result.size == first_runs.size and every id, last in result {
    has_run(first_runs, reruns, id, last) and every round: Size {
      if has_run(first_runs, reruns, id, round) { round <= last }
    }
  }

  List.filled_by(first_runs.size, id => max(first_runs[id], reruns[id].max() else 0))
}

// Gives each step the first round in which it can run, or its round in `not_before` if it has a
// later one there.
pub fn schedule(job: Job, not_before: [Size] = []) -> List<Size> {
  claim is_schedule(job.steps, result)
  claim every other: List<Size> {
    if is_schedule(job.steps, other) and is_no_later(not_before, other) {
      is_no_later(result, other)
    }
  }

  var first_runs = List<Size>()
  for id, step in job.steps {
    first_runs.push(max(earliest_round(step, first_runs), not_before.get(id) else 0))
  }

  first_runs
}

fn earliest_round(step: Step, first_runs: [Size]) -> Size {
  claim is_ready(step, first_runs, result)
  claim every other: Size {
    if is_ready(step, first_runs, other) { result <= other }
  }

  var round: Size = 0
  for stream in step.reads { round = max(round, first_runs[stream]) }
  for measure in step.needs { round = max(round, first_runs[measure] + 1) }
  round
}

pub fn find_last_uses(job: Job, last_runs: [Size]) -> List<Size> {
  require last_runs.size == job.steps.size
  claim result.size == last_runs.size and every id, step in job.steps {
    every stream in step.reads { last_runs[id] <= result[stream] }
  }

  claim every stream, last in result {
    last == last_runs[stream]
      or any id, step in job.steps { last_runs[id] == last and step.reads.has(stream) }
  }

  var last_uses = copy last_runs
  for id, step in job.steps {
    for stream in step.reads { last_uses[stream] = max(last_uses[stream], last_runs[id]) }
  }

  last_uses
}

pub fn Plan.round_count(self) -> Size {
  claim every round in @first_runs { round < result }

  (@first_runs.max() else return 0) + 1
}

pub fn Plan.is_repeated(self, id: Size) -> Bool { not @reruns[id].is_empty() }

pub spec fn Plan.has_run(self, id: Int, round: Size) -> Bool {
  has_run(@first_runs, @reruns, id, round)
}

pub fn Plan.runs_in(self, id: Size, round: Size) -> Bool {
  claim result == @has_run(id, round)

  @first_runs[id] == round or @reruns[id].has(round)
}

pub fn Plan.steps_in(self, round: Size) -> List<Size> {
  claim every id in result { id < @first_runs.size and @has_run(id, round) }
  claim every j, id in result {
    every i in 0..j { result[i] < id }
  }

  claim every id in 0..@first_runs.size {
    if @has_run(id, round) { result.has(id) }
  }

  var ids = List<Size>()
  for id in 0..@first_runs.size {
    if @runs_in(id, round) { ids.push(id) }
  }

  ids
}

// A stream that's delivered is on disk anyway, so later rounds read it from that file.
pub fn needs_parking(step: Step, last_run: Size, last_use: Size) -> Bool {
  last_run < last_use and step.destination is none
}

// Whether some run reads the stream in a round after its own, and which doesn't make it again.
pub spec fn Plan.is_read_later(self, stream: Size) -> Bool {
  stream < @first_runs.size and any round: Size {
    round > @first_runs[stream]
      and is_read_in(@job.steps, @first_runs, @reruns, stream, round)
      and not @has_run(stream, round)
  }
}

pub fn Plan.is_parked(self, id: Size) -> Bool {
  claim result == (@is_read_later(id) and @job.steps[id].destination is none)

  not @is_repeated(id) and needs_parking(@job.steps[id], @first_runs[id], @last_uses[id])
}

// Estimated bytes: those that are parked during each round, and all that are ever parked.
pub data Parking { held: List<Int>, total: Int }

pub fn Parking.peak(self) -> Int { @held.max() else 0 }

// A parked stream takes up room from its step's last run to the end of its last use. Nothing reads
// a repeated step after its last run, so it counts for nothing.
pub fn estimate_parking(job: Job, last_runs: [Size], last_uses: [Size]) -> Parking {
  // The search calls this very often, so a span is only marked at its ends, and summed up below.
  var held = List.filled((last_uses.max() else 0) + 2, 0), total = 0
  for id, step in job.steps {
    if not needs_parking(step, last_runs[id], last_uses[id]) { continue }
    held[last_runs[id]] += step.size
    held[last_uses[id] + 1] -= step.size
    total += step.size
  }

  held.truncate(held.size - 1)
  for round in 1..held.size { held[round] += held[round - 1] }
  Parking { held, total }
}

pub fn Plan.parking(self) -> Parking {
  estimate_parking(@job, find_last_runs(@first_runs, @reruns), @last_uses)
}

// The estimated bytes in parked streams and drafts together, in the fullest round.
pub fn Plan.disk_use(self) -> Int {
  var held = @parking().held
  for id, step in @job.steps {
    if step.destination is none { continue }
    for round in @first_runs[id]..held.size { held[round] += step.size }
  }

  held.max() else panic("a plan has a round for the upload")
}
