import random
import ./job { Declaration }
import ./samples { delivered, measure, stream }

fn Choice.round_of(self, name: Str) -> Size {
  @plan.rounds[@plan.job.steps.find_where(step => step.name == name) else panic("no such step")]
}

fn leveling(upload_size: Size, pcm_size: Size) -> Job {
  Job.new(upload_size, [
    measure("peak", "upload"),
    stream("pcm", "upload", size: pcm_size),
    delivered("level", "pcm", "peak"),
  ])
}

test "the smaller of two streams is parked, and a tie goes to the earlier round" {
  expect choose_plan(leveling(50, 600)).round_of("pcm") == 1
  expect choose_plan(leveling(600, 50)).round_of("pcm") == 0
  expect choose_plan(leveling(50, 50)).round_of("pcm") == 0
}

test "one shared stream is parked in place of several that are each smaller" {
  choice = choose_plan(Job.new(100, [
    measure("peak", "upload"),
    stream("left", "upload", size: 60),
    stream("right", "upload", size: 60),
    delivered("mix", "left right", "peak"),
  ]))
  expect choice.plan.parking().peak == 100
}

test "the upload stays in its pipe until a round that reads it" {
  choice = choose_plan(Job.new(100, [measure("intro", ""), delivered("level", "upload", "intro")]))
  expect choice.round_of("upload") == 1 and choice.plan.parking().peak == 0
}

test "a search that's cut short says so, and still gives a plan" {
  choice = choose_plan(leveling(50, 600), effort: 0)
  expect not choice.is_best and choice.plan.round_count() == 2
}

test "a show with thirty formats is planned exactly" {
  var declarations: List<Declaration> = [measure("peak", "upload")]
  for i in 0..30 {
    declarations.push(stream("pcm{i}", "upload", size: 600))
    declarations.push(stream("mono{i}", "pcm{i}", size: 10 + i))
    declarations.push(delivered("level{i}", "mono{i}", "peak"))
  }

  choice = choose_plan(Job.new(50, declarations))
  expect choice.is_best and choice.plan.parking().peak == 50
}

// Each step takes its inputs from earlier ones.
fn random_job(seed: Int, max_steps: Int = 7) -> Job {
  var rng = random.new(seed), declarations = List<Declaration>()
  var streams: List<Text> = ["upload"], measures = List<Text>()
  for i in 0..1 + rng.below(max_steps) {
    var reads = List<Text>()
    for _ in 0..[0, 1, 1, 1, 1, 2][rng.below(6)] { reads.push(streams[rng.below(streams.size)]) }
    if i == 0 { reads = ["upload"] }
    needs = measures.filter(_ => rng.below(2) == 0).join(" ")
    if rng.below(3) == 0 {
      declarations.push(measure("s{i}", reads.join(" "), needs))
      measures.push("s{i}")
    } else {
      declarations.push(stream("s{i}", reads.join(" "), needs, size: Size(rng.below(10))))
      streams.push("s{i}")
    }
  }

  read = declarations.flat_map(each => each.reads)
  for edit each in declarations {
    if each.output is :stream and (not read.has(each.name) or rng.below(8) == 0) {
      each.destination = "out"
    }
  }

  Job.new(Size(rng.below(10)), declarations)
}

// Every way to give the steps rounds below `count`, with each step's inputs ready in time.
fn all_schedules(job: Job, count: Int) -> List<List<Size>> {
  var found: List<List<Size>> = [[]]
  for step in job.steps {
    var longer = List<List<Size>>()
    for rounds in found {
      for round in 0..count {
        is_ready =
          step.reads.all(i => rounds[i] <= round) and step.needs.all(i => rounds[i] < round)
        if is_ready { longer.push(rounds + [round]) }
      }
    }

    found = longer
  }

  found
}

// Plays the rounds through, and sees what's on the disk in each.
fn model_cost(job: Job, rounds: [Size], count: Int) -> Cost {
  var peak = 0, ever_parked = Set<Int>()
  for now in 0..count {
    var held = 0
    for id, step in job.steps {
      if rounds[id] > now or step.destination is not none { continue }
      var is_awaited = false
      for reader, other in job.steps {
        if other.reads.has(id) and rounds[reader] > rounds[id] and rounds[reader] >= now {
          is_awaited = true
        }
      }

      if is_awaited {
        held += step.size
        ever_parked.add(id)
      }
    }

    peak = max(peak, held)
  }

  (peak, ever_parked.keys().sum(id => job.steps[id].size), rounds.sum())
}

test "no plan has fewer rounds, and none with as few costs less" (seed: Int) {
  job = random_job(seed)
  choice = choose_plan(job)
  count = choice.plan.round_count()
  expect choice.is_best and all_schedules(job, count - 1).is_empty()

  cost = model_cost(job, choice.plan.rounds, count)
  expect all_schedules(job, count).all(rounds => cost <= model_cost(job, rounds, count))
  expect choice.plan.parking().peak == cost.0
  if job.steps.all(step => step.needs.is_empty()) { expect count == 1 and cost.1 == 0 }
}

// The steps that streams join to `start`, whichever way they flow.
fn joined_to(job: Job, start: Size) -> Set<Size> {
  var joined = Set.of([start])
  for _ in job.steps {
    for id, step in job.steps {
      if joined.has(id) or step.reads.any(each => joined.has(each)) {
        joined.extend(step.reads + [id])
      }
    }
  }

  joined
}

// Whether a step that's joined to `parked` waits for a measurement that isn't ready in its round.
fn has_reason_to_park(chosen: Plan, parked: Size) -> Bool {
  joined_to(chosen.job, parked).any(id => {
    chosen.job.steps[id].needs.any(each => chosen.rounds[each] >= chosen.rounds[parked])
  })
}

test "wherever the search stops, a stream isn't parked for an unrelated step's sake" (seed: Int) {
  job = random_job(seed, max_steps: 16)
  for effort in 0..2000 by 50 {
    chosen = choose_plan(job, effort).plan
    for id in 0..job.steps.size {
      if chosen.is_parked(id) { expect has_reason_to_park(chosen, id) }
    }
  }
}
