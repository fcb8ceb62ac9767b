import random
import system
import ./destination { Destination }
import ./job { Declaration }
import ./report
import ./samples { delivered, measure, repeatable, stream }

fn Choice.round_of(self, name: Str) -> Size {
  @plan.first_runs[@plan.job.steps.find_where(step => step.name == name) else panic("no such step")]
}

fn leveling(upload_size: Size, pcm_size: Size) -> Job {
  Job.new(upload_size, [
    measure("peak", "upload"),
    stream("pcm", "upload", size: pcm_size),
    delivered("level", "pcm", "peak"),
  ])
}

test "the smaller of two streams is parked, and a tie goes to the earlier round" {
  expect choose_plan(leveling(50, 600)).round_of("pcm") == 1
  expect choose_plan(leveling(600, 50)).round_of("pcm") == 0
  expect choose_plan(leveling(50, 50)).round_of("pcm") == 0
}

test "one shared stream is parked in place of several that are each smaller" {
  choice = choose_plan(Job.new(100, [
    measure("peak", "upload"),
    stream("left", "upload", size: 60),
    stream("right", "upload", size: 60),
    delivered("mix", "left right", "peak"),
  ]))
  expect choice.plan.parking().peak() == 100
}

test "the upload stays in its pipe until a round that reads it" {
  choice = choose_plan(Job.new(100, [measure("intro", ""), delivered("level", "upload", "intro")]))
  expect choice.round_of("upload") == 1 and choice.plan.parking().peak() == 0
}

test "a search that's cut short says so, and still gives a plan" {
  choice = choose_plan(leveling(50, 600), effort: 0)
  expect not choice.is_best and choice.plan.round_count() == 2
}

test "a show with thirty formats is planned exactly" {
  var declarations: List<Declaration> = [measure("peak", "upload")]
  for i in 0..30 {
    declarations.push(stream("pcm{i}", "upload", size: 600))
    declarations.push(stream("mono{i}", "pcm{i}", size: 10 + i))
    declarations.push(delivered("level{i}", "mono{i}", "peak"))
  }

  choice = choose_plan(Job.new(50, declarations))
  expect choice.is_best and choice.plan.parking().peak() == 50
}

// Each step takes its inputs from earlier ones. With `has_marks` or `has_blanks`, it's the same job
// but for those.
fn random_job(seed: Int, has_marks: Bool, max_steps: Int = 7, has_blanks: Bool = false) -> Job {
  var rng = random.new(seed), declarations = List<Declaration>()
  var streams: List<Text> = ["upload"], measures = List<Text>()
  for i in 0..1 + rng.below(max_steps) {
    var reads = List<Text>()
    for _ in 0..[0, 1, 1, 1, 1, 2][rng.below(6)] { reads.push(streams[rng.below(streams.size)]) }
    if i == 0 { reads = ["upload"] }
    needs = measures.filter(_ => rng.below(2) == 0).join(" ")
    if rng.below(3) == 0 {
      declarations.push(measure("s{i}", reads.join(" "), needs))
      measures.push("s{i}")
    } else {
      declarations.push(stream("s{i}", reads.join(" "), needs, size: Size(rng.below(10))))
      streams.push("s{i}")
    }
  }

  read = declarations.flat_map(each => each.reads)
  for edit each in declarations {
    if each.output is :stream and (not read.has(each.name) or rng.below(8) == 0) {
      each.destination = Destination.new("out")
    }
  }

  upload_size = Size(rng.below(10))
  for edit each in declarations {
    each.is_repeatable = has_marks and each.output is :stream and rng.below(4) > 0
  }

  for edit each in declarations {
    if has_blanks and each.destination is not none {
      blanks = measures.filter(_ => rng.below(2) == 0).map(name => "\{{name}}")
      each.destination = Destination.new(system.any_setting("out{blanks.join("")}"))
    }
  }

  Job.new(upload_size, declarations)
}

// A job that has several rounds, whose streams are often read in more than one of them.
fn busy_job(seed: Int, stream_count: Int, round_count: Int, are_all_marked: Bool = false) -> Job {
  var rng = random.new(seed), declarations = List<Declaration>(), streams: List<Text> = ["upload"]
  for i in 0..stream_count {
    reads = if i == 0 { "upload" } else { some_of(streams, rng.below(3), edit rng) }
    step = stream("s{i}", reads, size: Size(rng.below(10)))
    declarations.push(if are_all_marked or rng.below(4) > 0 { repeatable(step) } else { step })
    streams.push("s{i}")
  }

  for i in 0..round_count {
    reads = some_of(streams, rng.below(4), edit rng)
    declarations.push(measure("m{i}", reads, if i == 0 { "" } else { "m{i - 1}" }))
  }

  // These often have a choice of rounds.
  read = declarations.flat_map(each => each.reads)
  for name in streams.filter(each => not read.has(each) or rng.below(4) == 0) {
    wait = rng.below(round_count)
    declarations.push(delivered("{name}_out", name, if wait == 0 { "" } else { "m{wait - 1}" }))
  }

  Job.new(Size(rng.below(10)), declarations)
}

fn some_of(names: [Text], count: Int, edit rng: random.Rng) -> Text {
  List.filled_by(count, _ => names[rng.below(names.size)]).join(" ")
}

// For each step, the rounds that it runs in, in order.
type Runs = List<List<Size>>

fn runs_of(chosen: Plan) -> Runs {
  var runs = List.filled(chosen.job.steps.size, List<Size>())
  for round in 0..chosen.round_count() {
    for id in chosen.steps_in(round) { runs[id].push(round) }
  }

  runs
}

fn rounds_reading(job: Job, runs: Runs, id: Size) -> Set<Size> {
  var rounds = Set<Size>()
  for reader, step in job.steps {
    if step.reads.has(id) { rounds.extend(runs[reader]) }
  }

  rounds
}

// Every way to run the steps in rounds below `count`, with each step's inputs ready in time.
fn all_schedules(job: Job, count: Int) -> List<Runs> {
  var subsets: List<List<Size>> = [[]]
  for round in 0..count { subsets += subsets.map(rounds => rounds + [round]) }

  var found: List<Runs> = [[]]
  for step in job.steps {
    var longer = List<Runs>()
    for runs in found {
      for rounds in subsets[1..] {
        is_allowed = rounds.size == 1 or (step.is_repeatable and step.destination is none)
        is_ready = step.reads.all(i => runs[i][0] <= rounds[0])
          and step.needs.all(i => runs[i][0] < rounds[0])
        has_inputs =
          step.reads.all(i => runs[i].size == 1 or rounds.all(round => runs[i].has(round)))
        if is_allowed and is_ready and has_inputs { longer.push(runs + [rounds]) }
      }
    }

    found = longer
  }

  found.filter(runs => has_no_idle_repeat(job, runs))
}

fn has_no_idle_repeat(job: Job, runs: Runs) -> Bool {
  every id, rounds in runs {
    rounds.size == 1 or Set.of(rounds) == rounds_reading(job, runs, id)
  }
}

// The peak parked, the runs, the total parked and the sum of the runs' rounds. It isn't a Cost, so
// that a slip in the order of that type's fields would be caught.
type ModelCost = (Int, Int, Int, Int)

// Plays the rounds through, and sees what's on the disk in each. Returns the cost and the disk use.
fn model_cost(job: Job, runs: Runs, count: Int) -> (ModelCost, Int) {
  var peak = 0, disk_use = 0, ever_parked = Set<Int>()
  for now in 0..count {
    var held = 0, drafted = 0
    for id, step in job.steps {
      [made] = runs[id] else continue
      if made > now { continue }
      if step.destination is not none {
        drafted += step.size
      } else if rounds_reading(job, runs, id).any(round => round > made and round >= now) {
        held += step.size
        ever_parked.add(id)
      }
    }

    peak = max(peak, held)
    disk_use = max(disk_use, held + drafted)
  }

  total = ever_parked.keys().sum(id => job.steps[id].size)
  ((peak, runs.sum(rounds => rounds.size), total, runs.sum(rounds => rounds.sum())), disk_use)
}

fn expect_best_plan(job: Job) {
  choice = choose_plan(job)
  count = choice.plan.round_count()
  expect choice.is_best and all_schedules(job, count - 1).is_empty()

  schedules = all_schedules(job, count)
  (cost, disk_use) = model_cost(job, runs_of(choice.plan), count)
  expect schedules.has(runs_of(choice.plan))
  expect schedules.all(runs => cost <= model_cost(job, runs, count).0)

  (peak_parked, _, total_parked, _) = cost
  expect choice.plan.parking().peak() == peak_parked and choice.plan.disk_use() == disk_use
  if job.steps.all(step => step.needs.is_empty()) { expect count == 1 and total_parked == 0 }
}

test "no plan has fewer rounds, and none with as few costs less" (seed: Int) {
  for has_marks in [false, true] { expect_best_plan(random_job(seed, has_marks)) }
}

test "no way of repeating steps costs less" (seed: Int) {
  expect_best_plan(busy_job(seed, stream_count: 4, round_count: 3))
  expect_best_plan(busy_job(seed, stream_count: 2, round_count: 5))
}

test "a dozen marked steps in three rounds are planned exactly" (seed: Int) {
  expect choose_plan(busy_job(seed, stream_count: 12, round_count: 3, are_all_marked: true)).is_best
}

test "a dozen marked tracks are planned exactly, though every step around them has a choice" {
  var declarations = List<Declaration>(), heard = "", mixed = ""
  for i in 0..12 {
    declarations.push(repeatable(stream("pcm{i}", "upload", size: 600)))
    declarations.push(stream("heard{i}", "pcm{i}"))
    declarations.push(stream("mixed{i}", "pcm{i}"))
    declarations.push(measure("length{i}", "pcm{i}", "peak"))
    heard.add(" heard{i}")
    mixed.add(" mixed{i}")
  }

  declarations += [
    measure("peak", heard),
    measure("gain", "", "peak"),
    delivered("mix", mixed, "gain"),
  ]
  choice = choose_plan(Job.new(5000, declarations))
  expect choice.is_best and choice.plan.parking().peak() == 5000

  // A measurement waits for the last round, so that its track isn't decoded a third time.
  expect choice.round_of("length0") == 2 and choice.plan.steps_in(1).size == 1
}

test "a step can be repeated in a hundred rounds" {
  var declarations: List<Declaration> = [
    repeatable(stream("pcm", "upload", size: 600)),
    measure("m0", "pcm"),
  ]
  for i in 1..100 { declarations.push(measure("m{i}", "pcm", "m{i - 1}")) }
  choice = choose_plan(Job.new(50, declarations))
  expect choice.is_best and runs_of(choice.plan)[1].size == 100
}

test "wherever the search stops, marks don't make the plan worse" (seed: Int) {
  job = random_job(seed, has_marks: true, max_steps: 16)
  unmarked = random_job(seed, has_marks: false, max_steps: 16)
  for effort in 0..20_000 by 500 {
    (chosen, plain) = (choose_plan(job, effort).plan, choose_plan(unmarked, effort).plan)
    count = plain.round_count()
    expect chosen.round_count() == count
    expect model_cost(job, runs_of(chosen), count).0 <= model_cost(job, runs_of(plain), count).0
  }
}

// The steps that streams join to `start`, whichever way they flow.
fn joined_to(job: Job, start: Size) -> Set<Size> {
  var joined = Set.of([start])
  for _ in job.steps {
    for id, step in job.steps {
      if joined.has(id) or step.reads.any(each => joined.has(each)) {
        joined.extend(step.reads + [id])
      }
    }
  }

  joined
}

// Whether a step that's joined to `parked` waits for a measurement that isn't ready in its round.
fn has_reason_to_park(chosen: Plan, parked: Size) -> Bool {
  joined_to(chosen.job, parked).any(id => {
    chosen.job.steps[id].needs.any(each => chosen.first_runs[each] >= chosen.first_runs[parked])
  })
}

test "wherever the search stops, a stream isn't parked for an unrelated step's sake" (seed: Int) {
  for (has_marks, stride) in [(false, 50), (true, 500)] {
    job = random_job(seed, has_marks, max_steps: 16)
    for strides in 0..40 {
      chosen = choose_plan(job, effort: strides * stride).plan
      for id in 0..job.steps.size {
        if chosen.is_parked(id) { expect has_reason_to_park(chosen, id) }
      }
    }
  }
}

test "naming files after measurements doesn't change the plan" (seed: Int, has_marks: Bool) {
  plain = choose_plan(random_job(seed, has_marks, max_steps: 12))
  named = choose_plan(random_job(seed, has_marks, max_steps: 12, has_blanks: true))
  expect report.describe_plan(named, disk_limit: 0) == report.describe_plan(plain, disk_limit: 0)
}
