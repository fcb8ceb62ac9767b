// What `choose_plan` promises about a plan's rounds.
part of search

spec fn has_fewest_rounds(chosen: Plan) -> Bool {
  every other: List<Size> {
    if is_schedule(chosen.job.steps, other) {
      every round in chosen.first_runs {
        any each in other { round <= each }
      }
    }
  }
}

spec fn is_no_longer(chosen: Plan, other: Plan) -> Bool {
  identical(chosen.job, other.job)
    and (chosen.first_runs.max() else 0) <= (other.first_runs.max() else 0)
}

// Whether each round after the first has a step that needs a measurement of the round before it.
spec fn every_round_waits(chosen: Plan) -> Bool {
  every last in chosen.first_runs {
    every round in 1..=last { waits_for_previous(chosen, round) }
  }
}

spec fn waits_for_previous(chosen: Plan, round: Int) -> Bool {
  any id, step in chosen.job.steps {
    chosen.first_runs[id] == round
      and any measure in step.needs { chosen.first_runs[measure] == round - 1 }
  }
}

// Whether no step is after its limit, and those from `first` on have their inputs in time.
spec fn is_settled_from(job: Job, first_runs: [Size], first: Int, limits: [Size]) -> Bool {
  first_runs.size == job.steps.size
    and is_no_later(first_runs, limits)
    and every id, step in job.steps {
      if id >= first { plan.is_ready(step, first_runs, first_runs[id]) }
    }
}

proof fn fewest_rounds_all_wait(chosen: Plan) {
  require has_fewest_rounds(chosen)
  claim every_round_waits(chosen)

  final = chosen.first_runs.max() else 0
  prove every round in 1..=final { waits_for_previous(chosen, round) } by {
    round_waits(chosen, round)
  }
}

// Otherwise that round could be merged with the one before it.
proof fn round_waits(chosen: Plan, round: Int) {
  require has_fewest_rounds(chosen), 1 <= round <= (chosen.first_runs.max() else 0)
  claim waits_for_previous(chosen, round)

  merged = chosen.first_runs.map(each => if each >= round { Size(each - 1) } else { each })
  prove every each in merged { each < (chosen.first_runs.max() else 0) }
  prove not is_schedule(chosen.job.steps, merged)
}
