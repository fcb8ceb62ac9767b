// Chooses which streams to park, by two searches.
//
// The first, in this file, runs each step once. Holding a step back for a later round parks what it
// reads in place of what it writes, so it tries the ways to hold steps back, by branch and bound.
// If some step can be repeated, the second, in repeats.stet, starts from that plan and looks for a
// cheaper one that runs steps again in place of parking their streams.
//
// Both only propose rounds: `Plan.new` makes a valid plan of whatever it's given.
part repeats, search_rules

import ./job { Job }
import ./plan { Plan, is_no_later, is_schedule }

// Each search can take exponential time, so it stops after this many looks at a step or one of its
// inputs, which for the first is about a second.
const default_effort = 300_000_000

// Lower is better, and costs are compared by their fields in this order.
data Cost {
  peak_parked: Int,
  runs: Int,
  total_parked: Int,
  round_sum: Int,  // of all the runs, which keeps a step from being held back for nothing
}

Cost is Ordered

// `is_best` is false if the search was cut short, so that another plan may park less.
pub data Choice { plan: Plan, is_best: Bool }

// Of the plans with the fewest rounds, returns the one that costs least.
pub fn choose_plan(take job: Job, effort: Int = default_effort) -> Choice {
  claim identical(result.plan.job, old job)
  claim has_fewest_rounds(result.plan)

  // Even if the search is cut short, a stream is only kept from one round to the next when a step
  // of the next one waits for a measurement that's taken in the first.
  claim every_round_waits(result.plan)

  // Nor does it cost more than the plan that repeats nothing.
  claim any choose_single_runs(_, given) returned plain {
    given == effort
      and identical(plain.plan.job, old job)
      and cost_of(result.plan) <= cost_of(plain.plan)
  }

  var choice = choose_single_runs(job, effort)
  if choice.plan.round_count() > 1 and choice.plan.job.steps.any(step => step.can_repeat()) {
    choice = add_repeats(choice.plan, effort)
  }

  proof fewest_rounds_all_wait(choice.plan)
  choice
}

// The plan that the job would have with no marks.
fn choose_single_runs(take job: Job, effort: Int) -> Choice {
  claim identical(result.plan.job, old job)
  claim has_fewest_rounds(result.plan)

  earliest = plan.schedule(job)
  var search = Search {
    job,
    latest: latest_rounds(job, not_after: List.filled(earliest.size, earliest.max() else 0)),
    may_wait: steps_that_may_wait(job),
    best: earliest,
    best_cost: least_cost(job, earliest, earliest),
    effort: Effort { left: effort, per_try: looks_per_pass(job) },
  }

  search.explore(earliest, 0)
  Choice {
    plan: Plan.new(search.job, not_before: search.best),
    is_best: not search.effort.is_spent,
  }
}

type Effort { left: Int, per_try: Int, is_spent: Bool = false }

fn Effort.spend(edit self) -> Bool {
  if @left < @per_try { @is_spent = true } else { @left -= @per_try }
  not @is_spent
}

fn looks_per_pass(job: Job) -> Int { job.steps.sum(step => 1 + step.reads.size + step.needs.size) }

type Search {
  job: Job,
  latest: List<Size>,
  may_wait: List<Bool>,
  best: List<Size>,
  best_cost: Cost,
  effort: Effort,
}
  claim is_schedule(@job.steps, @latest) and is_no_later(@best, @latest)

// A round for one step, and the least that any plan with it can cost.
data Branch { round: Size, bound: Cost }

// In `first_runs`, the first `settled` steps are decided, and the rest are as early as they can be.
fn Search.explore(edit self, first_runs: [Size], settled: Size) {
  proved require is_no_later(first_runs, @latest)
  claim identical(@job, old @job) and @latest == old @latest

  cost = least_cost(@job, first_runs, first_runs)
  if cost < @best_cost {
    @best = first_runs
    @best_cost = cost
  }

  id = @next_choice(first_runs, settled) else return
  var branches = List<Branch>()
  for round in first_runs[id]..=@latest[id] {
    invariant every branch in branches { branch.round <= @latest[id] }

    if not @effort.spend() { return }
    held = @hold_back(first_runs, id, round)
    branches.push(Branch { round, bound: least_cost(@job, held, held[..=id] + @latest[id + 1..]) })
  }

  // The most promising go first, so that a good plan is found early and rules out the others.
  for branch in branches.sorted_by(each => each.bound) {
    if branch.bound >= @best_cost or not @effort.spend() { return }
    @explore(@hold_back(first_runs, id, branch.round), id + 1)
  }
}

fn Search.next_choice(self, first_runs: [Size], settled: Size) -> Size? {
  for id in settled..first_runs.size {
    if @may_wait[id] and first_runs[id] < @latest[id] { return id }
  }

  none
}

fn Search.hold_back(self, first_runs: [Size], id: Size, round: Size) -> List<Size> {
  claim if is_no_later(first_runs, @latest) and id < @latest.size and round <= @latest[id] {
    is_no_later(result, @latest)
  }

  plan.schedule(@job, not_before: first_runs[..id] + [round])
}

fn cost_of(chosen: Plan) -> Cost {
  parking = chosen.parking()
  runs = chosen.first_runs + chosen.reruns.flat_map(later => later)
  Cost {
    peak_parked: parking.peak(),
    runs: runs.size,
    total_parked: parking.total,
    round_sum: runs.sum(),
  }
}

// No plan that runs each step once, between `earliest` and `latest`, costs less than this. It takes
// each stream to be made as late, and read as early, as it can be.
fn least_cost(job: Job, earliest: [Size], latest: [Size]) -> Cost {
  parking = plan.estimate_parking(job, latest, plan.find_last_uses(job, earliest))
  Cost {
    peak_parked: parking.peak(),
    runs: earliest.size,
    total_parked: parking.total,
    round_sum: earliest.sum(),
  }
}

// The last round that each step can have, if none is to be later than its round in `not_after`.
fn latest_rounds(job: Job, not_after: [Size]) -> List<Size> {
  require not_after.size == job.steps.size
  claim is_schedule(job.steps, result) and is_no_later(result, not_after)

  var latest = copy not_after
  for id, step in reverse job.steps {
    for at, stream in step.reads {
      invariant every each in step.reads[..at] { latest[each] <= latest[id] }

      latest[stream] = min(latest[stream], latest[id])
    }

    for at, measure in step.needs {
      invariant is_settled_from(job, latest, id + 1, not_after)
      invariant every each in step.reads { latest[each] <= latest[id] }
      invariant every each in step.needs[..at] { latest[each] < latest[id] }

      latest[measure] = min(latest[measure], latest[id] - 1)
    }
  }

  latest
}

// Holding a step back can only help if its stream flows to a step that waits for something else.
fn steps_that_may_wait(job: Job) -> List<Bool> {
  var may_wait = List.filled(job.steps.size, false)
  for id, step in reverse job.steps {
    if may_wait[id] or step.needs.size > 0 or step.reads.size > 1 {
      for stream in step.reads { may_wait[stream] = true }
    }
  }

  may_wait
}
