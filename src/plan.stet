// A plan gives each step a round. The steps of one round run at the same time, joined by pipes, and
// a stream that's read in a later round is kept on disk until then, unless its step is repeated
// there. Rounds are numbered from 0.
import ./job { Job, Step }

// Each list has an item for each step. `rounds` is the round of its first run, and `reruns` those
// of any others. `last_rounds` is the last round that makes or reads the step's stream.
pub type Plan {
  pub readonly job: Job,
  pub readonly rounds: List<Size>,
  pub readonly reruns: List<List<Size>>,
  pub readonly last_rounds: List<Size>,
}
  claim is_schedule(@job.steps, @rounds)
  claim follow_readers(@job.steps, @rounds, @reruns)
  claim outlasts_readers(@job.steps, @rounds, @reruns, @last_rounds)
  claim ends_with_readers(@job.steps, @rounds, @reruns, @last_rounds)

// No step runs before the streams that it reads, and each runs after the measurements it needs.
pub spec fn is_schedule(steps: [Step], rounds: [Size]) -> Bool {
  rounds.size == steps.size and every id, step in steps { is_ready(step, rounds, rounds[id]) }
}

pub spec fn is_ready(step: Step, rounds: [Size], round: Int) -> Bool {
  every stream in step.reads { stream < rounds.size and rounds[stream] <= round }
    and every measure in step.needs { measure < rounds.size and rounds[measure] < round }
}

spec fn has_run(rounds: [Size], reruns: [List<Size>], id: Int, round: Size) -> Bool {
  rounds.get(id) == round or (reruns.get(id) is some(later) and later.has(round))
}

spec fn is_read_in(
  steps: [Step],
  rounds: [Size],
  reruns: [List<Size>],
  stream: Size,
  round: Size,
) -> Bool {
  any id, step in steps {
    step.reads.has(stream) and has_run(rounds, reruns, id, round)
  }
}

// Whether each step runs once, or may be repeated and runs just when it's read.
spec fn follow_readers(steps: [Step], rounds: [Size], reruns: [List<Size>]) -> Bool {
  rounds.size == steps.size and reruns.size == steps.size and every id, step in steps {
    if not reruns[id].is_empty() {
      step.is_repeatable
        and step.output is :stream
        and step.destination is none
        and every round in reruns[id] { round > rounds[id] }
        and every round: Size {
          has_run(rounds, reruns, id, round) == is_read_in(steps, rounds, reruns, id, round)
        }
    }
  }
}

spec fn outlasts_readers(
  steps: [Step],
  rounds: [Size],
  reruns: [List<Size>],
  last_rounds: [Size],
) -> Bool {
  last_rounds.size == steps.size and every stream, last in last_rounds {
    every round: Size {
      if is_read_in(steps, rounds, reruns, stream, round) { round <= last }
    }
  }
}

spec fn ends_with_readers(
  steps: [Step],
  rounds: [Size],
  reruns: [List<Size>],
  last_rounds: [Size],
) -> Bool {
  every stream, last in last_rounds {
    rounds.get(stream) == last or is_read_in(steps, rounds, reruns, stream, last)
  }
}

pub spec fn is_no_later(rounds: [Size], limits: [Size]) -> Bool {
  rounds.size <= limits.size and every id, round in rounds { round <= limits[id] }
}

// `not_before` holds the first steps back, as for `schedule`, and `repeated` lists the steps to
// repeat where that's allowed. Any lists give a valid plan.
pub fn Plan.new(take job: Job, not_before: [Size] = [], repeated: [Size] = []) -> Plan {
  rounds = schedule(job, not_before)
  reruns = find_reruns(job, rounds, repeated)
  last_rounds = find_last_rounds(job, last_runs(rounds, reruns))
  Plan { job, rounds, reruns, last_rounds }
}

// A step that nothing reads in its own round isn't repeated, since that run would be for nothing.
fn find_reruns(job: Job, rounds: [Size], repeated: [Size]) -> List<List<Size>> {
  proved require is_schedule(job.steps, rounds)
  claim follow_readers(job.steps, rounds, result)

  var reruns = List.filled(rounds.size, List<Size>())
  for id, step in reverse job.steps {
    invariant follow_readers(job.steps, rounds, reruns)
    invariant every earlier in 0..id { reruns[earlier].is_empty() }

    if not (step.can_repeat() and repeated.has(id)) { continue }
    read_in = rounds_reading(job, rounds, reruns, id)
    if read_in.has(rounds[id]) {
      spec before = reruns
      reruns[id] = read_in.filter(round => round != rounds[id])
      prove every stream in id..job.steps.size {
        every round: Size {
          is_read_in(job.steps, rounds, reruns, stream, round)
            == is_read_in(job.steps, rounds, before, stream, round)
        }
      }

      prove every round: Size { has_run(rounds, reruns, id, round) == read_in.has(round) }
      prove every round in read_in { round >= rounds[id] }
    }
  }

  reruns
}

fn rounds_reading(job: Job, rounds: [Size], reruns: [List<Size>], stream: Size) -> List<Size> {
  claim every round: Size {
    result.has(round) == is_read_in(job.steps, rounds, reruns, stream, round)
  }

  var found = List<Size>()
  for id, step in job.steps {
    invariant every round: Size {
      found.has(round) == is_read_in(job.steps[..id], rounds, reruns, stream, round)
    }

    if step.reads.has(stream) { found += [rounds[id]] + reruns[id] }
  }

  Set.of(found).keys()
}

fn last_runs(rounds: [Size], reruns: [List<Size>]) -> List<Size> {
  claim result.size == rounds.size and every id, last in result {
    has_run(rounds, reruns, id, last) and every round: Size {
      if has_run(rounds, reruns, id, round) { round <= last }
    }
  }

  List.filled_by(rounds.size, id => max(rounds[id], reruns[id].max() else 0))
}

// Gives each step the first round in which it can run, or its round in `not_before` if it has a
// later one there.
pub fn schedule(job: Job, not_before: [Size] = []) -> List<Size> {
  claim is_schedule(job.steps, result)
  claim every other: List<Size> {
    if is_schedule(job.steps, other) and is_no_later(not_before, other) {
      is_no_later(result, other)
    }
  }

  var rounds = List<Size>()
  for id, step in job.steps {
    rounds.push(max(first_round(step, rounds), not_before.get(id) else 0))
  }

  rounds
}

fn first_round(step: Step, rounds: [Size]) -> Size {
  claim is_ready(step, rounds, result)
  claim every other: Size {
    if is_ready(step, rounds, other) { result <= other }
  }

  var round: Size = 0
  for stream in step.reads { round = max(round, rounds[stream]) }
  for measure in step.needs { round = max(round, rounds[measure] + 1) }
  round
}

// `rounds` has each step's last run.
pub fn find_last_rounds(job: Job, rounds: [Size]) -> List<Size> {
  require rounds.size == job.steps.size
  claim result.size == rounds.size and every id, step in job.steps {
    every stream in step.reads { rounds[id] <= result[stream] }
  }

  claim every stream, last in result {
    last == rounds[stream]
      or any id, step in job.steps { rounds[id] == last and step.reads.has(stream) }
  }

  var last_rounds = copy rounds
  for id, step in job.steps {
    for stream in step.reads { last_rounds[stream] = max(last_rounds[stream], rounds[id]) }
  }

  last_rounds
}

pub fn Plan.round_count(self) -> Size {
  claim every round in @rounds { round < result }

  (@rounds.max() else return 0) + 1
}

pub fn Plan.is_repeated(self, id: Size) -> Bool { not @reruns[id].is_empty() }

pub spec fn Plan.has_run(self, id: Int, round: Size) -> Bool {
  has_run(@rounds, @reruns, id, round)
}

pub fn Plan.runs_in(self, id: Size, round: Size) -> Bool {
  claim result == @has_run(id, round)

  @rounds[id] == round or @reruns[id].has(round)
}

pub fn Plan.steps_in(self, round: Size) -> List<Size> {
  claim every id in result { id < @rounds.size and @has_run(id, round) }
  claim every j, id in result {
    every i in 0..j { result[i] < id }
  }

  claim every id in 0..@rounds.size {
    if @has_run(id, round) { result.has(id) }
  }

  var ids = List<Size>()
  for id in 0..@rounds.size {
    if @runs_in(id, round) { ids.push(id) }
  }

  ids
}

// A stream that's delivered is on disk anyway, so later rounds read it from that file.
pub fn needs_parking(step: Step, round: Size, last_round: Size) -> Bool {
  round < last_round and step.destination is none
}

// Whether some run reads the stream in a round after its own, and which doesn't make it again.
pub spec fn Plan.is_read_later(self, stream: Size) -> Bool {
  stream < @rounds.size and any round: Size {
    round > @rounds[stream]
      and is_read_in(@job.steps, @rounds, @reruns, stream, round)
      and not @has_run(stream, round)
  }
}

pub fn Plan.is_parked(self, id: Size) -> Bool {
  claim result == (@is_read_later(id) and @job.steps[id].destination is none)

  not @is_repeated(id) and needs_parking(@job.steps[id], @rounds[id], @last_rounds[id])
}

// Estimated bytes: the most that are parked at once, and all that are ever parked.
pub data Parking { peak: Int, total: Int }

// A parked stream takes up room from its round in `rounds` to the end of its last one.
pub fn estimate_parking(job: Job, rounds: [Size], last_rounds: [Size]) -> Parking {
  var changes = List.filled((last_rounds.max() else 0) + 2, 0), total = 0
  for id, step in job.steps {
    if not needs_parking(step, rounds[id], last_rounds[id]) { continue }
    changes[rounds[id]] += step.size
    changes[last_rounds[id] + 1] -= step.size
    total += step.size
  }

  var held = 0, peak = 0
  for change in changes {
    held += change
    peak = max(peak, held)
  }

  Parking { peak, total }
}

// Nothing reads a repeated step after its last run, so it counts for nothing.
pub fn Plan.parking(self) -> Parking {
  estimate_parking(@job, last_runs(@rounds, @reruns), @last_rounds)
}

// The estimated bytes in parked streams and drafts together, in the fullest round.
pub fn Plan.disk_use(self) -> Int {
  var held = List.filled(@round_count(), 0)
  for id, step in @job.steps {
    if step.destination is not none {
      for round in @rounds[id]..held.size { held[round] += step.size }
    } else if @is_parked(id) {
      for round in @rounds[id]..=@last_rounds[id] { held[round] += step.size }
    }
  }

  held.max() else panic("a plan has a round for the upload")
}
