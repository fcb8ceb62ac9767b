// Runs a plan's rounds one after another, and the steps of each round together.
import io
import net
import tasks
import ./plan { Plan }
import ./process { Measurement, Process, StepFailed }
import ./relay
import ./storage { Storage }

// Both are by step.
type Measurements = Map<Size, Measurement>
type Processes = Map<Size, Process>

// Fills the drafts in `storage`, and returns the measurements in the order that they were taken.
pub fn run(plan: Plan, edit storage: Storage) -> List<Measurement> {
  var measurements = Measurements()
  for round in 0..plan.round_count() {
    run_round(plan, round, storage, edit measurements)
    storage.record_usage()
    storage.release(plan, round)
  }

  measurements.values()
}

// Returns once every command of the round has exited. If one fails, the others are stopped.
fn run_round(plan: Plan, round: Size, storage: Storage, edit measurements: Measurements) {
  var processes = Processes()
  measures = plan.steps_in(round).filter(id => plan.job.steps[id].output is :measurement)
  (taken, _) = {
    for id in plan.steps_in(round) { start_step(plan, id, measurements, edit processes) }
    pipes = pipes_by_stream(plan, round, processes)
    tasks.all(
      () => tasks.map(measures, id => processes[id].measure()),
      () => tasks.map(pipes.keys(), id => carry(plan, round, id, pipes[id], processes, storage)),
    )
  } catch e {
    process.stop_all(processes)
    fail e
  }

  for at, id in measures { measurements[id] = taken[at] }
}

fn start_step(plan: Plan, id: Size, measurements: Measurements, edit processes: Processes) {
  step = plan.job.steps[id]
  :command(line) = step.source else return
  given = step.needs.map(measure => measurements[measure])
  processes[id] = Process.start(step.name, line, step.reads.size, given)
}

// Has an entry for each stream that's made or read in the round, with the pipes to its readers.
fn pipes_by_stream(plan: Plan, round: Size, processes: Processes) -> Map<Size, List<net.ConnId>> {
  var pipes = Map<Size, List<net.ConnId>>()
  for id in plan.steps_in(round) {
    step = plan.job.steps[id]
    if step.output is :stream { pipes[id] = [] }
    for at, stream in step.reads {
      pipes.get_or_insert(stream, []).push(processes[id].inputs[at].id())
    }
  }

  pipes
}

fn carry(
  plan: Plan,
  round: Size,
  id: Size,
  readers: [net.ConnId],
  processes: Processes,
  storage: Storage,
) {
  step = plan.job.steps[id]
  {
    if plan.rounds[id] < round {
      file = storage.file(id) else panic("a stream is kept until its last round")
      relay.relay(:file(file), none, readers)
    } else if step.source is :upload {
      relay.relay(:upload, storage.file(id), readers)
    } else {
      relay.relay(:command(processes[id]), storage.file(id), readers)
    }
  } catch io.Error(e) {
    fail StepFailed { message: "can't write {step.name} to disk: {e.reason}" }
  }
}
