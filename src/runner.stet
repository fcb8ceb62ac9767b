// Runs a plan's rounds one after another, and the steps of each round together.
part runner_rules

import io
import tasks
import ./destination
import ./jams { Jams, Pipes }
import ./job { Job, Step }
import ./plan { Plan }
import ./process { Measurement, Process, StepFailed }
import ./relay { Differed, Outlet, OverLimit, relay }
import ./room { Room }
import ./storage { Storage }

// A start takes a millisecond or so, and no command is watched until its whole round has started.
const starts_between_checks = 64

// Both are by step.
type Measurements = Map<Size, Measurement>
type Processes = Map<Size, Process>

// One reading of a stream, and the pipes that it goes to.
data Flow { stream: Size, outlets: List<Outlet> }

// Fills the drafts in `storage`, and returns the measurements in the order that they were taken.
pub fn run(plan: Plan, edit storage: Storage) -> List<Measurement> {
  // Each round runs once, in order.
  claim before run_round(given, round, _, _) {
    identical(given, plan) and round == run_round.calls.size
  }

  claim if succeeds {
    every each in plan.first_runs { each < run_round.calls.size }
  }

  // Whenever a command starts, it's a step's, and is given the measurements that the step needs.
  claim before Process.start(name, line, _, given) {
    any step in plan.job.steps {
      is_command_of(step, name, line) and has_its_measurements(plan, step, given)
    }
  }

  // No value that goes into a file's name breaks the rule for those.
  claim if succeeds {
    every taken in result { is_usable(plan.job, taken) }
  }

  // Only a step that's marked, and isn't delivered, is ever started a second time.
  claim before Process.start(name, _, _, _) { not was_started(name) or may_run_again(plan, name) }

  // A round's parked streams are only released once that round has succeeded.
  claim before Storage.release(_, _, released) { run_round(round: released) returned _ }
  claim if succeeds { run_round never failed }

  // By then, each step of that round and of those before it has finished.
  claim before Storage.release(_, given, released) {
    identical(given, plan) and every id, step in plan.job.steps {
      if plan.first_runs[id] <= released { has_finished(step) }
    }
  }

  claim if succeeds {
    every step in plan.job.steps { has_finished(step) }
  }

  // That goes for every run of a repeated step.
  claim before Storage.release(_, _, _) { have_all_runs_succeeded() }
  claim if succeeds { have_all_runs_succeeded() }

  // Disk use is recorded after each round, while all of that round's files are still there.
  claim before Storage.release(_, _, _) { is_usage_recorded() }
  claim if succeeds { is_usage_recorded() }

  // Even if it fails, each command has exited or been through `stop_all` by the time that the
  // caller deletes the parked streams.
  claim not is_any_left_running()

  var measurements = Measurements()
  for round in 0..plan.round_count() {
    // The plan puts a step after its measurements' rounds, so this is all that it needs to start.
    invariant has_earlier(plan, round, measurements)
    invariant have_all_runs_succeeded()
    invariant every id, step in plan.job.steps {
      plan.first_runs[id] < round or not was_started(step.name)
    }

    invariant every id, step in plan.job.steps {
      if plan.first_runs[id] < round { has_finished(step) }
    }

    invariant every id, taken in measurements {
      id < plan.job.steps.size and is_measured_by(plan.job.steps[id], taken)
    }

    invariant every _, taken in measurements { is_usable(plan.job, taken) }

    run_round(plan, round, storage, edit measurements)
    storage.record_usage()
    storage.release(plan, round)
    give_room_back(plan, storage)
  }

  measurements.values()
}

fn give_room_back(plan: Plan, storage: Storage) {
  claim before Room.give_back(stream) { storage.file(stream) is none }

  for id in 0..plan.job.steps.size {
    if storage.file(id) is none { Room.give_back(id) }
  }
}

// Returns once every command of the round has exited. If one fails, the others are stopped.
fn run_round(plan: Plan, round: Size, storage: Storage, edit measurements: Measurements) {
  proved require has_earlier(plan, round, measurements)
  claim if succeeds { has_earlier(plan, round + 1, measurements) }
  claim if succeeds {
    every id, step in plan.job.steps {
      if plan.has_run(id, round) { has_finished(step) }
    }
  }

  claim every id, step in plan.job.steps { plan.has_run(id, round) or not was_started(step.name) }
  claim if succeeds { have_all_runs_succeeded() }
  claim not is_any_left_running()
  claim every id, taken in measurements {
    ((old measurements).get(id) is some(earlier) and identical(earlier, taken))
      or (id < plan.job.steps.size
        and is_measured_by(plan.job.steps[id], taken)
        and is_usable(plan.job, taken))
  }

  // All of the round's flows are carried, and only once.
  claim before carry_all(given, now, carried, _, _) {
    identical(given, plan)
      and now == round
      and not carry_all called
      and any flows_in(_, asked, _) returned made { asked == round and identical(carried, made) }
  }

  claim if succeeds { carry_all returned _ }

  var processes = Processes()
  measures = plan.steps_in(round).filter(id => plan.job.steps[id].output is :measurement)
  (taken, _, _) = {
    start_round(plan, round, measurements, edit processes)
    flows = flows_in(plan, round, processes)
    tasks.all(
      () => measure_all(plan.job, measures, processes),
      () => carry_all(plan, round, flows, processes, storage),
      () => tasks.map(processes.keys(), id => processes[id].wait_for_exit_or_terminal_stop()),
    )
  } catch e {
    process.stop_all(processes)
    fail e
  }

  // A command has been waited for either by its measurement or by its stream's flow.
  prove every id, running in processes {
    if plan.job.steps[id].output is :measurement { measures.has(id) and running.has_succeeded() }
  }

  prove every id, running in processes {
    if plan.job.steps[id].output is :stream { id > 0 and running.has_succeeded() }
  }

  prove every at, id in measures {
    id < plan.job.steps.size and is_measured_by(plan.job.steps[id], taken[at])
  }

  for at, id in measures {
    invariant every each, value in measurements {
      ((old measurements).get(each) is some(earlier) and identical(earlier, value))
        or (each < plan.job.steps.size
          and is_measured_by(plan.job.steps[each], value)
          and is_usable(plan.job, value))
    }

    measurements[id] = taken[at]
  }
}

fn measure_all(job: Job, ids: [Size], processes: Processes) -> List<Measurement> {
  claim if succeeds {
    result.size == ids.size and every at, id in ids {
      processes.get(id) is some(running) and is_taken_from(running, result[at])
    }
  }

  claim if succeeds {
    every taken in result { is_usable(job, taken) }
  }

  tasks.map(ids, id => take_measurement(job, processes[id]))
}

// A value that's no good for a file's name fails its step now, before anything that needs it
// starts.
fn take_measurement(job: Job, running: Process) -> Measurement {
  claim if succeeds { is_taken_from(running, result) and is_usable(job, result) }

  // Other measurements are free.
  claim every Process.measure(_) returned taken { succeeds == is_usable(job, taken) }

  taken = running.measure()
  if not destination.can_fill(taken.value) and job.names_a_file_after(taken.name) {
    fail StepFailed {
      message: "{taken.name} goes into a file's name, so it may have only ASCII letters, digits,"
        + " dots, _ and -, and may not begin with a dot",
    }
  }

  taken
}

fn carry_all(plan: Plan, round: Size, flows: [Flow], processes: Processes, storage: Storage) {
  claim if succeeds {
    every flow in flows {
      any carry(flow: carried) returned _ { identical(carried, flow) }
    }
  }

  claim if succeeds {
    every flow in flows { has_source_finished(plan, round, flow, processes) }
  }

  claim if succeeds { carry.calls.size == flows.size }

  with Jams = Pipes.new() {
    _ = tasks.map(flows, flow => carry(plan, round, flow, processes, storage))
  }
}

fn start_round(plan: Plan, round: Size, measurements: Measurements, edit processes: Processes) {
  proved require has_earlier(plan, round, measurements) and processes.is_empty()
  claim are_of_round(plan, round, processes)
  claim are_those_started(plan, processes)
  claim before Process.start(name, line, _, given) {
    not was_started(name) and any id, step in plan.job.steps {
      plan.has_run(id, round)
        and is_command_of(step, name, line)
        and are_looked_up(step.needs, measurements, given)
    }
  }

  claim every id, step in plan.job.steps { plan.has_run(id, round) or not was_started(step.name) }
  claim if succeeds {
    every id, step in plan.job.steps {
      if plan.has_run(id, round) and step.source is :command(_) { processes.has(id) }
    }
  }

  ids = plan.steps_in(round)
  for done, id in ids {
    invariant are_of_round(plan, round, processes)
    invariant are_those_started(plan, processes)
    invariant every each, step in plan.job.steps {
      ids[..done].has(each) or not was_started(step.name)
    }

    invariant every owner, _ in processes { ids[..done].has(owner) }
    invariant every each in ids[..done] {
      plan.job.steps[each].source is :upload or processes.has(each)
    }

    prove not processes.has(id)
    start_step(plan, id, measurements, edit processes)
    if (done + 1) % starts_between_checks == 0 {
      for _, running in processes { running.fail_if_already_failed() }
    }
  }
}

fn start_step(plan: Plan, id: Size, measurements: Measurements, edit processes: Processes) {
  // No step starts without each measurement that it needs.
  proved require id < plan.job.steps.size
  proved require every measure in plan.job.steps[id].needs { measurements.has(measure) }

  step = plan.job.steps[id]
  :command(line) = step.source else return
  given = step.needs.map(measure => measurements[measure])
  processes[id] = Process.start(step.name, line, step.reads.size, given)
}

// A stream that's made in this round flows to all its readers at once. One from an earlier round is
// read from disk for each of them, so that none waits for another.
fn flows_in(plan: Plan, round: Size, processes: Processes) -> List<Flow> {
  // Each stream of the round has one flow, so its source is read once.
  claim every id, step in plan.job.steps {
    if plan.has_run(id, round) and step.output is :stream {
      any flow in result { flow.stream == id }
    }
  }

  claim every flow in result {
    flow.stream < plan.first_runs.size and plan.first_runs[flow.stream] <= round
  }

  claim every j, flow in result {
    if plan.has_run(flow.stream, round) {
      every i in 0..j { result[i].stream != flow.stream }
    }
  }

  // Each of a step's pipes is in a flow of the stream that it reads there.
  claim every id, step in plan.job.steps {
    if plan.has_run(id, round) {
      every at, stream in step.reads {
        any flow in result { feeds(flow, stream, processes, id, at) }
      }
    }
  }

  var live = Map<Size, Flow>(), replayed = List<Flow>()
  ids = plan.steps_in(round)
  for done, id in ids {
    invariant are_sorted_by_round(plan, round, live, replayed)
    invariant every stream, _ in live { ids[..done].has(stream) }
    invariant every each in ids[..done] { is_connected(plan, each, processes, live, replayed) }

    step = plan.job.steps[id]
    prove not live.has(id)
    if step.output is :stream { live[id] = Flow { stream: id, outlets: [] } }
    for at, stream in step.reads {
      invariant are_sorted_by_round(plan, round, live, replayed)
      invariant every each, _ in live { ids[..=done].has(each) }
      invariant every each in ids[..done] { is_connected(plan, each, processes, live, replayed) }
      invariant step.output is :measurement or live.has(id)
      invariant every input in 0..at {
        is_fed(step.reads[input], processes, id, input, live, replayed)
      }

      prove if plan.has_run(stream, round) { ids[..done].has(stream) and live.has(stream) }
      outlet = Outlet { pipe: processes[id].inputs[at].id(), step: id }
      if edit live.get(stream) is some(flow) {
        flow.outlets.push(outlet)
      } else {
        replayed.push(Flow { stream, outlets: [outlet] })
      }
    }
  }

  live.values() + replayed
}

fn carry(plan: Plan, round: Size, flow: Flow, processes: Processes, storage: Storage) {
  claim relay.relay.calls.size <= 1
  claim if succeeds {
    relay returned _ and has_source_finished(plan, round, flow, processes)
  }

  // A stream comes from its own step and goes to its own file, which is where later rounds read it.
  claim before relay(stream, source, file, outlets, is_repeated) {
    stream == flow.stream
      and identical(outlets, flow.outlets)
      and plan.job.steps.get(flow.stream) is some(maker)
      and match source {
        :file(kept) => not plan.has_run(flow.stream, round)
          and file is none
          and storage.file(flow.stream) is some(own)
          and identical(kept, own)
        :upload => plan.first_runs[flow.stream] == round
          and maker.source is :upload
          and identical(file, storage.file(flow.stream))
        :command(writer) => plan.has_run(flow.stream, round)
          and processes.get(flow.stream) is some(own)
          and identical(writer, own)
          and is_repeated == plan.is_repeated(flow.stream)
          and identical(file, storage.file(flow.stream))
      }
  }

  id = flow.stream
  step = plan.job.steps[id]
  {
    if not plan.runs_in(id, round) {
      file = storage.file(id) else panic("a stream is kept until its last round")
      relay(id, :file(file), none, flow.outlets)
    } else if step.source is :upload {
      relay(id, :upload, storage.file(id), flow.outlets)
    } else {
      relay(id, :command(processes[id]), storage.file(id), flow.outlets, plan.is_repeated(id))
    }
  } catch e {
    match e {
      io.Error(problem) => fail unwritable(step, "{problem.reason}")
      OverLimit(_) => fail unwritable(step, "that would pass --disk-limit")
      Differed(_) => fail StepFailed {
        message: "{step.name} ran again in round {round + 1}, and its output differed",
      }
      else => fail e
    }
  }
}

fn unwritable(step: Step, reason: Str) -> StepFailed {
  StepFailed { message: "can't write {step.name} to disk: {reason}" }
}
