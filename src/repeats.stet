// Searches the plans that repeat steps. Here any step may be worth holding back, to share a run of
// its input, so there are far more plans than when each step runs once.
//
// A repeated step's rounds follow from its readers', so each step is settled after its readers.
// All the sketches go forward together, a step at a time, and of those that leave the same choices
// open, only the cheapest go on. So separate branches add to the work, and don't multiply it.
part of search

// How many passes over the job a sketch counts for. With the copying, the effort lasts a few
// seconds.
const sketch_passes = 3

// A plan in which only some of the steps are settled. A step's first run is between its rounds in
// `earliest` and `latest`. Until it's settled, `read_in` has the rounds in which settled steps read
// it, in order.
type Sketch {
  earliest: List<Size>,
  latest: List<Size>,
  read_in: List<List<Size>>,
  repeated: List<Size> = [],
  spent: Tally,  // what the settled steps cost
  floor: Tally,  // the least that it can come to, if it's to beat the best plan
}

// `held` has the parked bytes in each round.
type Tally { held: List<Int>, runs: Int = 0, total: Int = 0, round_sum: Int = 0 }

type RepeatSearch { best: Plan, order: List<Size>, effort: Effort }

// Returns the plan that costs least, or if the effort runs out, one that's no worse than `start`.
fn add_repeats(take start: Plan, effort: Int) -> Choice {
  claim is_no_longer(result.plan, old start) and cost_of(result.plan) <= cost_of(old start)

  var search = RepeatSearch {
    order: settling_order(start),
    effort: Effort {
      left: effort,
      per_try: sketch_passes * (looks_per_pass(start.job) + start.round_count()),
    },
    best: start,
  }

  // A narrow sweep soon finds a good plan, which rules out most of a wider one's sketches.
  var width = 1
  while not search.sweep(width) and not search.effort.is_spent { width *= 8 }
  Choice { plan: search.best, is_best: not search.effort.is_spent }
}

// Keeps at most `width` sketches at a time. Returns true if that left no plan untried.
fn RepeatSearch.sweep(edit self, width: Int) -> Bool {
  claim is_no_longer(@best, old @best) and cost_of(@best) <= cost_of(old @best)

  best_cost = cost_of(@best)
  var sketches: List<Sketch> = [blank_sketch(@best)], is_complete = true
  for done, id in @order {
    var longer = List<Sketch>()
    for sketch in sketches {
      for runs in sketch.choices(@best.job, id) {
        if not @effort.spend() { return false }
        var next = copy sketch
        next.settle(@best.job, id, runs)
        next.raise_floor(@best.job, @order[done + 1..], best_cost.peak_parked)
        if next.floor.cost() < best_cost { longer.push(next) }
      }
    }

    sketches = cheapest_of_each_kind(longer, @order[done + 1..])
    if sketches.size > width { is_complete = false }
    sketches.truncate(width)
  }

  // A sketch only proposes a plan, which is judged by what it really comes to.
  if sketches.first() is some(sketch) {
    found = Plan.new(@best.job, sketch.earliest, sketch.repeated)
    if found.round_count() <= @best.round_count() and cost_of(found) < best_cost { @best = found }
  }

  is_complete
}

fn blank_sketch(start: Plan) -> Sketch {
  nothing = Tally { held: List.filled(start.round_count(), 0) }
  Sketch {
    earliest: plan.schedule(start.job),
    latest: latest_rounds(start.job, List.filled(start.first_runs.size, start.round_count() - 1)),
    read_in: List.filled(start.first_runs.size, List<Size>()),
    spent: nothing,
    floor: nothing,
  }
}

// The lists of rounds that a step can run in, once its readers are settled.
fn Sketch.choices(self, job: Job, id: Size) -> List<List<Size>> {
  var choices = List<List<Size>>()
  for round in @earliest[id]..=@latest[id] { choices.push([round]) }
  if job.steps[id].can_repeat() and @read_in[id].size > 1 { choices.push(@read_in[id]) }
  choices
}

fn Sketch.settle(edit self, job: Job, id: Size, runs: [Size]) {
  step = job.steps[id]
  first = runs[0]
  last_read = replace(edit @read_in[id], []).max() else first
  @spent.runs += runs.size
  @spent.round_sum += runs.sum()
  if runs.size > 1 {
    @repeated.push(id)
  } else if plan.needs_parking(step, first, last_read) {
    @spent.park(step.size, first, last_read)
  }

  for stream in step.reads {
    edit rounds = @read_in[stream]
    rounds.extend(runs)
    rounds.sort()
    rounds.dedup()

    // Only its last reader matters to a step that runs once, and this makes more sketches alike.
    if not job.steps[stream].can_repeat() { rounds.remove_range(0, rounds.size - 1) }
  }

  if first > @earliest[id] {
    @earliest[id] = first
    @earliest = plan.schedule(job, not_before: @earliest)
  }

  if first < @latest[id] {
    @latest[id] = first
    @latest = latest_rounds(job, not_after: @latest)
  }
}

// `open` has the steps that aren't settled, with readers first. One that can't be parked without
// passing `best_peak` has to be repeated.
fn Sketch.raise_floor(edit self, job: Job, open: [Size], best_peak: Int) {
  var floor = copy @spent
  var last_reads = @read_in.map(rounds => rounds.max() else 0)
  var read_counts = @read_in.map(rounds => Int(rounds.size))
  for id in open {
    step = job.steps[id]
    (first, last) = (@latest[id], last_reads[id])
    var runs = 1, last_run = @earliest[id], round_sum = Int(last_run)
    if plan.needs_parking(step, first, last) {
      if not step.can_repeat() {
        floor.park(step.size, first, last)
      } else if @floor.held[first..=last].any(held => step.size > best_peak - held) {
        runs = max(read_counts[id], 2)
        last_run = last
        round_sum = max(round_sum + last, @read_in[id].sum())
      }
    }

    floor.runs += runs
    floor.round_sum += round_sum
    for stream in step.reads {
      last_reads[stream] = max(last_reads[stream], last_run)
      read_counts[stream] = max(read_counts[stream], runs)
    }
  }

  @floor = floor
}

// Two sketches are of a kind if they ask the same of the `open` steps. The most promising come
// first.
fn cheapest_of_each_kind(take sketches: List<Sketch>, open: [Size]) -> List<Sketch> {
  sketches.sort_by(sketch => sketch.floor.cost())
  var kept = List<Sketch>(), kinds = Map<List<Size>, List<Size>>()
  for sketch in take sketches {
    var kind = List<Size>()
    for id in open {
      kind.extend([sketch.earliest[id], sketch.latest[id], sketch.read_in[id].size])
      kind.extend(sketch.read_in[id])
    }

    edit rivals = kinds.get_or_insert(kind, [])
    if rivals.any(rival => kept[rival].spent.is_as_good_as(sketch.spent)) { continue }
    rivals.push(kept.size)
    kept.push(sketch)
  }

  kept
}

fn Tally.park(edit self, size: Size, first: Size, last: Size) {
  for round in first..=last { @held[round] += size }
  @total += size
}

fn Tally.cost(self) -> Cost {
  Cost { peak_parked: @held.max() else 0, runs: @runs, total_parked: @total, round_sum: @round_sum }
}

// Whether it would cost no more than `other`, whatever were added to both. A parked stream spans
// two rounds or more, so neither end of a plan holds more than the round beside it.
fn Tally.is_as_good_as(self, other: Tally) -> Bool {
  var excess = @held[1] - other.held[1]
  for round in 2..@held.size - 1 { excess = max(excess, @held[round] - other.held[round]) }
  (excess, @runs, @total, @round_sum) <= (0, other.runs, other.total, other.round_sum)
}

// Each step comes after its readers. Any such order gives the same cost, but there are fewer kinds
// of sketch if few streams are half settled at once. So this finishes one branch before the next,
// from its far end, after the steps that have no choice.
fn settling_order(start: Plan) -> List<Size> {
  steps = start.job.steps
  var readers = List.filled(steps.size, List<Size>()), heights = List.filled(steps.size, 0)
  for id, step in reverse steps {
    for stream in step.reads {
      readers[stream].push(id)
      heights[stream] = max(heights[stream], heights[id] + 1)
    }
  }

  ids = List.filled_by(steps.size, id => Size(id))
  var turns = Map<Size, Int>(), to_visit = ids.reversed()
  while to_visit.pop() is some(id) {
    if turns.has(id) { continue }
    turns[id] = turns.size + 1
    to_visit.extend(steps[id].reads + readers[id].sorted_by(reader => heights[reader]))
  }

  blank = blank_sketch(start)
  for id in reverse 0..steps.size {
    if blank.earliest[id] == blank.latest[id] and not steps[id].can_repeat() { turns[id] = 0 }
    for reader in readers[id] { turns[id] = max(turns[id], turns[reader]) }
  }

  ids.sorted_by(id => (turns[id], -id))
}
