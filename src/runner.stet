// Runs a plan's rounds one after another, and the steps of each round together.
part runner_rules

import tasks
import ./destination
import ./flows { carry_all, flows_in }
import ./job { Job, Step }
import ./plan { Plan }
import ./process { Measurement, Process, Processes, StepFailed }
import ./room { Room }
import ./storage { Storage }

// A start takes a millisecond or so, and no command is watched until its whole round has started.
const starts_between_checks = 64

// By step.
type Measurements = Map<Size, Measurement>

// Fills the drafts in `storage`, and returns the measurements in the order that they were taken.
pub fn run(plan: Plan, edit storage: Storage) -> List<Measurement> {
  // Each round runs once, in order.
  claim before run_round(given, round, _, _) {
    identical(given, plan) and round == run_round.calls.size
  }

  claim if succeeds {
    every each in plan.first_runs { each < run_round.calls.size }
  }

  // Whenever a command starts, it's a step's, and is given the measurements that the step needs.
  claim before Process.start(name, line, _, given) {
    any step in plan.job.steps {
      is_command_of(step, name, line) and has_its_measurements(plan, step, given)
    }
  }

  // No value that goes into a file's name breaks the rule for those.
  claim if succeeds {
    every taken in result { fits_its_file_names(plan.job, taken) }
  }

  // Only a step that's marked, and isn't delivered, is ever started a second time.
  claim before Process.start(name, _, _, _) { not was_started(name) or may_run_again(plan, name) }

  // A round's parked streams are only released once that round has succeeded.
  claim before Storage.release(_, _, released) { run_round(round: released) returned _ }
  claim if succeeds { run_round never failed }

  // By then, each step of that round and of those before it has finished.
  claim before Storage.release(_, given, released) {
    identical(given, plan) and every id, step in plan.job.steps {
      if plan.first_runs[id] <= released { has_finished(step) }
    }
  }

  claim if succeeds {
    every step in plan.job.steps { has_finished(step) }
  }

  // That goes for every run of a repeated step.
  claim before Storage.release(_, _, _) { have_all_runs_succeeded() }
  claim if succeeds { have_all_runs_succeeded() }

  // Disk use is recorded after each round, while all of that round's files are still there.
  claim before Storage.release(_, _, _) { is_usage_recorded() }
  claim if succeeds { is_usage_recorded() }

  // Even if it fails, each command has exited or been through `stop_all` by the time that the
  // caller deletes the parked streams.
  claim not is_any_left_running()

  var measurements = Measurements()
  for round in 0..plan.round_count() {
    // The plan puts a step after its measurements' rounds, so this is all that it needs to start.
    invariant has_earlier(plan, round, measurements)
    invariant have_all_runs_succeeded()
    invariant every id, step in plan.job.steps {
      plan.first_runs[id] < round or not was_started(step.name)
    }

    invariant every id, step in plan.job.steps {
      if plan.first_runs[id] < round { has_finished(step) }
    }

    invariant every id, taken in measurements {
      id < plan.job.steps.size and is_measured_by(plan.job.steps[id], taken)
    }

    invariant every _, taken in measurements { fits_its_file_names(plan.job, taken) }

    run_round(plan, round, storage, edit measurements)
    storage.record_usage()
    deleted = storage.release(plan, round)
    give_room_back(deleted, storage)
  }

  measurements.values()
}

fn give_room_back(deleted: [Size], storage: Storage) {
  proved require every stream in deleted { storage.file(stream) is none }
  claim before Room.give_back(stream) { storage.file(stream) is none }

  for stream in deleted { Room.give_back(stream) }
}

// Returns once every command of the round has exited. If one fails, the others are stopped.
fn run_round(plan: Plan, round: Size, storage: Storage, edit measurements: Measurements) {
  proved require has_earlier(plan, round, measurements)
  claim if succeeds { has_earlier(plan, round + 1, measurements) }
  claim if succeeds {
    every id, step in plan.job.steps {
      if plan.has_run(id, round) { has_finished(step) }
    }
  }

  claim every id, step in plan.job.steps { plan.has_run(id, round) or not was_started(step.name) }
  claim if succeeds { have_all_runs_succeeded() }
  claim not is_any_left_running()
  claim every id, taken in measurements {
    ((old measurements).get(id) is some(earlier) and identical(earlier, taken))
      or (id < plan.job.steps.size
        and is_measured_by(plan.job.steps[id], taken)
        and fits_its_file_names(plan.job, taken))
  }

  // All of the round's flows are carried, and only once.
  claim before carry_all(given, now, carried, _, _) {
    identical(given, plan)
      and now == round
      and not carry_all called
      and any flows_in(_, asked, _) returned made { asked == round and identical(carried, made) }
  }

  claim if succeeds { carry_all returned _ }

  var processes = Processes()
  measures = plan.steps_in(round).filter(id => plan.job.steps[id].output is :measurement)
  (taken, _, _) = {
    start_round(plan, round, measurements, edit processes)
    flows = flows_in(plan, round, processes)
    tasks.all(
      () => measure_all(plan.job, measures, processes),
      () => carry_all(plan, round, flows, processes, storage),
      () => tasks.map(processes.keys(), id => processes[id].wait_for_exit_or_terminal_stop()),
    )
  } catch e {
    process.stop_all(processes)
    fail e
  }

  // A command has been waited for either by its measurement or by its stream's flow.
  prove every id, running in processes {
    if plan.job.steps[id].output is :measurement { measures.has(id) and running.has_succeeded() }
  }

  prove every id, running in processes {
    if plan.job.steps[id].output is :stream { id > 0 and running.has_succeeded() }
  }

  prove every at, id in measures {
    id < plan.job.steps.size and is_measured_by(plan.job.steps[id], taken[at])
  }

  for at, id in measures {
    invariant every each, value in measurements {
      ((old measurements).get(each) is some(earlier) and identical(earlier, value))
        or (each < plan.job.steps.size
          and is_measured_by(plan.job.steps[each], value)
          and fits_its_file_names(plan.job, value))
    }

    measurements[id] = taken[at]
  }
}

fn measure_all(job: Job, ids: [Size], processes: Processes) -> List<Measurement> {
  claim if succeeds {
    result.size == ids.size and every at, id in ids {
      processes.get(id) is some(running) and is_taken_from(running, result[at])
    }
  }

  claim if succeeds {
    every taken in result { fits_its_file_names(job, taken) }
  }

  tasks.map(ids, id => take_measurement(job, processes[id]))
}

// A value that's no good for a file's name fails its step now, before anything that needs it
// starts.
fn take_measurement(job: Job, running: Process) -> Measurement {
  claim if succeeds {
    is_taken_from(running, result) and fits_its_file_names(job, result)
  }

  // Other measurements are free.
  claim every Process.measure(_) returned taken { succeeds == fits_its_file_names(job, taken) }

  taken = running.measure()
  if not destination.can_fill(taken.value) and job.names_a_file_after(taken.name) {
    fail StepFailed { message: destination.describe_fill_rule(taken.name) }
  }

  taken
}

fn start_round(plan: Plan, round: Size, measurements: Measurements, edit processes: Processes) {
  proved require has_earlier(plan, round, measurements) and processes.is_empty()
  claim are_of_round(plan, round, processes)
  claim are_those_started(plan, processes)
  claim before Process.start(name, line, _, given) {
    not was_started(name) and any id, step in plan.job.steps {
      plan.has_run(id, round)
        and is_command_of(step, name, line)
        and are_looked_up(step.needs, measurements, given)
    }
  }

  claim every id, step in plan.job.steps { plan.has_run(id, round) or not was_started(step.name) }
  claim if succeeds {
    every id, step in plan.job.steps {
      if plan.has_run(id, round) and step.source is :command(_) { processes.has(id) }
    }
  }

  ids = plan.steps_in(round)
  for done, id in ids {
    invariant are_of_round(plan, round, processes)
    invariant are_those_started(plan, processes)
    invariant every each, step in plan.job.steps {
      ids[..done].has(each) or not was_started(step.name)
    }

    invariant every owner, _ in processes { ids[..done].has(owner) }
    invariant every each in ids[..done] {
      plan.job.steps[each].source is :upload or processes.has(each)
    }

    prove not processes.has(id)
    start_step(plan, id, measurements, edit processes)
    if (done + 1) % starts_between_checks == 0 {
      for _, running in processes { running.fail_if_already_failed() }
    }
  }
}

fn start_step(plan: Plan, id: Size, measurements: Measurements, edit processes: Processes) {
  // No step starts without each measurement that it needs.
  proved require id < plan.job.steps.size
  proved require every measure in plan.job.steps[id].needs { measurements.has(measure) }

  step = plan.job.steps[id]
  :command(line) = step.source else return
  given = step.needs.map(measure => measurements[measure])
  processes[id] = Process.start(step.name, line, step.reads.size, given)
}
