// The terms of the runner's claims. They look back at the calls that have been made so far.
part of runner

// No two steps have one name, so this picks out the step's own process.
spec fn is_process_of(step: Step, running: Process) -> Bool {
  any Process.start(name, line, _, _) returned started {
    identical(started, running) and is_command_of(step, name, line)
  }
}

spec fn is_command_of(step: Step, name: Str, line: Str) -> Bool {
  step.name == name and step.source is :command(own) and own == line
}

spec fn is_taken_from(running: Process, measurement: Measurement) -> Bool {
  measurement.name == running.name
    and running.has_succeeded()
    and any Process.measure(asked) returned taken {
      identical(asked, running) and identical(taken, measurement)
    }
}

// Whether this measurement has that step's name, and was taken from its command, which succeeded.
spec fn is_measured_by(step: Step, measurement: Measurement) -> Bool {
  measurement.name == step.name
    and any Process.start(name, line, _, _) returned started {
      is_command_of(step, name, line) and is_taken_from(started, measurement)
    }
}

// Whether the value is fit for each file's name that it goes into.
spec fn fits_its_file_names(job: Job, measurement: Measurement) -> Bool {
  every step in job.steps {
    if step.destination is some(file) {
      every blank in file.blanks {
        if blank.measure == measurement.name { destination.can_fill(measurement.value) }
      }
    }
  }
}

// Whether `given` has just the measurements that `step` needs, each from its own step's command.
spec fn has_its_measurements(plan: Plan, step: Step, given: [Measurement]) -> Bool {
  given.size == step.needs.size and every at, measure in step.needs {
    plan.job.steps.get(measure) is some(measurer) and is_measured_by(measurer, given[at])
  }
}

spec fn are_looked_up(needs: [Size], measurements: Measurements, given: [Measurement]) -> Bool {
  given.size == needs.size and every at, measure in needs {
    measurements.get(measure) is some(taken) and identical(taken, given[at])
  }
}

// Whether the step's command has been seen to exit with 0.
spec fn has_finished(step: Step) -> Bool {
  step.source is :upload
    or any Process.start(name, line, _, _) returned started {
      is_command_of(step, name, line) and started.has_succeeded()
    }
}

spec fn was_started(name: Str) -> Bool {
  any Process.start(started, _, _, _) returned _ { started == name }
}

spec fn may_run_again(plan: Plan, name: Str) -> Bool {
  any step in plan.job.steps {
    step.name == name and step.is_repeatable and step.destination is none
  }
}

spec fn have_all_runs_succeeded() -> Bool {
  not any Process.start(_, _, _, _) returned started { not started.has_succeeded() }
}

spec fn is_usage_recorded() -> Bool {
  after run_round(_, _, _, _) returned _ { Storage.record_usage returned _ }
}

spec fn is_any_left_running() -> Bool {
  any Process.start(_, _, _, _) returned started {
    not started.has_succeeded() and not was_stopped(started)
  }
}

spec fn was_stopped(running: Process) -> Bool {
  any process.stop_all(stopped) returned _ { is_among(running, stopped) }
}

spec fn is_among(running: Process, processes: Processes) -> Bool {
  any _, each in processes { identical(each, running) }
}

spec fn are_of_round(plan: Plan, round: Size, processes: Processes) -> Bool {
  every id, running in processes {
    plan.job.steps.get(id) is some(step) and plan.has_run(id, round) and running.name == step.name
  }
}

// Whether `processes` has just those that were started, each under its own step.
spec fn are_those_started(plan: Plan, processes: Processes) -> Bool {
  every Process.start(_, _, _, _) returned started { is_among(started, processes) }
    and every id, running in processes {
      plan.job.steps.get(id) is some(step) and is_process_of(step, running)
    }
}

// Whether every measurement of the rounds before `round` has been taken.
spec fn has_earlier(plan: Plan, round: Int, measurements: Measurements) -> Bool {
  every id, step in plan.job.steps {
    if step.output is :measurement and plan.first_runs[id] < round { measurements.has(id) }
  }
}
