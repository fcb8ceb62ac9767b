// A plan gives each step a round. The steps of one round run at the same time, joined by pipes, and
// a stream that's read in a later round is kept on disk until then. Rounds are numbered from 0.
import ./job { Job, Step }

// Each list has an item for each step. `last_rounds` is the last round that makes or reads the
// step's stream.
pub type Plan {
  pub readonly job: Job,
  pub readonly rounds: List<Size>,
  pub readonly last_rounds: List<Size>,
}
  claim is_schedule(@job.steps, @rounds)
  claim outlasts_readers(@job.steps, @rounds, @last_rounds)
  claim ends_with_readers(@job.steps, @rounds, @last_rounds)

// No step runs before the streams that it reads, and each runs after the measurements it needs.
pub spec fn is_schedule(steps: [Step], rounds: [Size]) -> Bool {
  rounds.size == steps.size and every id, step in steps { is_ready(step, rounds, rounds[id]) }
}

pub spec fn is_ready(step: Step, rounds: [Size], round: Int) -> Bool {
  every stream in step.reads { stream < rounds.size and rounds[stream] <= round }
    and every measure in step.needs { measure < rounds.size and rounds[measure] < round }
}

spec fn outlasts_readers(steps: [Step], rounds: [Size], last_rounds: [Size]) -> Bool {
  rounds.size == steps.size and last_rounds.size == steps.size and every id, step in steps {
    every stream in step.reads { stream < steps.size and rounds[id] <= last_rounds[stream] }
  }
}

spec fn ends_with_readers(steps: [Step], rounds: [Size], last_rounds: [Size]) -> Bool {
  rounds.size == steps.size
    and last_rounds.size == steps.size
    and every stream, last in last_rounds {
      last == rounds[stream]
        or any id, step in steps { rounds[id] == last and step.reads.has(stream) }
    }
}

pub spec fn is_no_later(rounds: [Size], limits: [Size]) -> Bool {
  rounds.size <= limits.size and every id, round in rounds { round <= limits[id] }
}

// `not_before` holds the first steps back, as for `schedule`. Any list gives a valid plan.
pub fn Plan.new(take job: Job, not_before: [Size] = []) -> Plan {
  rounds = schedule(job, not_before)
  last_rounds = find_last_rounds(job, rounds)
  Plan { job, rounds, last_rounds }
}

// Gives each step the first round in which it can run, or its round in `not_before` if it has a
// later one there.
pub fn schedule(job: Job, not_before: [Size] = []) -> List<Size> {
  claim is_schedule(job.steps, result)
  claim every other: List<Size> {
    if is_schedule(job.steps, other) and is_no_later(not_before, other) {
      is_no_later(result, other)
    }
  }

  var rounds = List<Size>()
  for id, step in job.steps {
    rounds.push(max(first_round(step, rounds), not_before.get(id) else 0))
  }

  rounds
}

fn first_round(step: Step, rounds: [Size]) -> Size {
  claim is_ready(step, rounds, result)
  claim every other: Size {
    if is_ready(step, rounds, other) { result <= other }
  }

  var round: Size = 0
  for stream in step.reads { round = max(round, rounds[stream]) }
  for measure in step.needs { round = max(round, rounds[measure] + 1) }
  round
}

pub fn find_last_rounds(job: Job, rounds: [Size]) -> List<Size> {
  require rounds.size == job.steps.size
  claim outlasts_readers(job.steps, rounds, result)
  claim ends_with_readers(job.steps, rounds, result)

  var last_rounds = copy rounds
  for id, step in job.steps {
    for stream in step.reads { last_rounds[stream] = max(last_rounds[stream], rounds[id]) }
  }

  last_rounds
}

pub fn Plan.round_count(self) -> Size {
  claim every round in @rounds { round < result }

  (@rounds.max() else return 0) + 1
}

pub fn Plan.steps_in(self, round: Size) -> List<Size> {
  claim every id in result { id < @rounds.size and @rounds[id] == round }
  claim every j, id in result {
    every i in 0..j { result[i] < id }
  }

  claim every id in 0..@rounds.size {
    if @rounds[id] == round { result.has(id) }
  }

  var ids = List<Size>()
  for id, each in @rounds {
    if each == round { ids.push(id) }
  }

  ids
}

// A stream that's delivered is on disk anyway, so later rounds read it from that file.
pub fn needs_parking(step: Step, round: Size, last_round: Size) -> Bool {
  round < last_round and step.destination is none
}

pub spec fn Plan.is_read_later(self, stream: Size) -> Bool {
  stream < @rounds.size
    and any id, step in @job.steps { step.reads.has(stream) and @rounds[id] > @rounds[stream] }
}

pub fn Plan.is_parked(self, id: Size) -> Bool {
  claim result == (@is_read_later(id) and @job.steps[id].destination is none)

  needs_parking(@job.steps[id], @rounds[id], @last_rounds[id])
}

// Estimated bytes: the most that are parked at once, and all that are ever parked.
pub data Parking { peak: Int, total: Int }

// A parked stream takes up room from its round in `rounds` to the end of its last one.
pub fn estimate_parking(job: Job, rounds: [Size], last_rounds: [Size]) -> Parking {
  var changes = List.filled((last_rounds.max() else 0) + 2, 0), total = 0
  for id, step in job.steps {
    if not needs_parking(step, rounds[id], last_rounds[id]) { continue }
    changes[rounds[id]] += step.size
    changes[last_rounds[id] + 1] -= step.size
    total += step.size
  }

  var held = 0, peak = 0
  for change in changes {
    held += change
    peak = max(peak, held)
  }

  Parking { peak, total }
}

pub fn Plan.parking(self) -> Parking { estimate_parking(@job, @rounds, @last_rounds) }

// The estimated bytes in parked streams and drafts together, in the fullest round.
pub fn Plan.disk_use(self) -> Int {
  var held = List.filled(@round_count(), 0)
  for id, step in @job.steps {
    if step.destination is not none {
      for round in @rounds[id]..held.size { held[round] += step.size }
    } else if @is_parked(id) {
      for round in @rounds[id]..=@last_rounds[id] { held[round] += step.size }
    }
  }

  held.max() else panic("a plan has a round for the upload")
}
