import ./job { Declaration }
import ./samples { delivered, measure, repeatable, stream }

fn Plan.parked_names(self) -> List<Text> {
  var names = List<Text>()
  for id, step in @job.steps {
    if @is_parked(id) { names.push(step.name) }
  }

  names
}

test "steps that need no measurement stream together, and nothing is parked" {
  plan = Plan.new(Job.new(50, [
    stream("pcm", "upload"),
    delivered("mp3", "pcm"),
    measure("peak", "pcm"),
  ]))
  expect plan.round_count() == 1 and plan.steps_in(0) == [0, 1, 2, 3]
  expect plan.parking() == Parking { held: [0], total: 0 } and plan.parking().peak() == 0
}

fn leveling() -> Job {
  Job.new(50, [
    measure("peak", "upload"),
    stream("pcm", "upload", size: 600),
    stream("level", "pcm", "peak"),
    delivered("mp3", "level"),
  ])
}

test "a step waits a round for its measurement, along with those that read it" {
  plan = Plan.new(leveling())
  expect plan.first_runs == [0, 0, 0, 1, 1] and plan.parked_names() == ["pcm"]
  expect plan.parking().peak() == 600
}

test "holding a step back parks its input instead" {
  plan = Plan.new(leveling(), not_before: [0, 0, 1])
  expect plan.parked_names() == ["upload"] and plan.parking().peak() == 50
}

test "a delivered stream isn't parked a second time" {
  plan = Plan.new(Job.new(50, [
    delivered("pcm", "upload"),
    measure("peak", "pcm"),
    delivered("level", "pcm", "peak"),
  ]))
  expect plan.round_count() == 2 and plan.parked_names() == []
}

test "the peak only adds up the streams that are on disk together" {
  plan = Plan.new(Job.new(1, [
    measure("a", "upload"),
    stream("x", "upload", "a", size: 10),
    measure("b", "x"),
    stream("y", "x", "b", size: 100),
    measure("c", "y"),
    delivered("z", "y", "c"),
  ]))
  expect plan.round_count() == 4 and plan.parking().peak() == 110
  expect plan.parking() == Parking { held: [1, 11, 110, 100], total: 111 }
}

test "disk use counts a draft from its round on, and a parked stream until its last" {
  (upload, late, expected) = each((100, 1, 110), (100, 500, 510))
  plan = Plan.new(Job.new(Size(upload), [
    Declaration { ..delivered("early", "upload"), size: 10 },
    measure("a", "upload"),
    measure("b", "upload", "a"),
    Declaration { ..delivered("late", "early", "b"), size: Size(late) },
  ]))
  expect plan.disk_use() == expected
}

// Nothing reads `clean` in the second of its three rounds.
fn cleaning() -> Job {
  Job.new(50, [
    repeatable(stream("pcm", "upload", size: 600)),
    repeatable(stream("clean", "pcm")),
    measure("peak", "clean"),
    measure("gain", "", "peak"),
    delivered("level", "clean", "gain"),
  ])
}

test "a repeated chain runs in just the rounds that read it, and only its input is parked" {
  plan = Plan.new(cleaning(), repeated: [1, 2])
  expect plan.steps_in(0) == [0, 1, 2, 3] and plan.steps_in(1) == [4]
  expect plan.steps_in(2) == [1, 2, 5]
  expect plan.parked_names() == ["upload"] and plan.last_uses[0] == 2
  expect plan.parking() == Parking { held: [50, 50, 50], total: 50 }
  expect plan.parking().peak() == 50 and plan.disk_use() == 650
}

test "a marked step that runs once is parked until the last run of its reader" {
  plan = Plan.new(cleaning(), repeated: [2])
  expect plan.parked_names() == ["pcm"] and plan.last_uses[1] == 2
}

test "a step isn't repeated if it's unmarked or delivered, or its first run would go unread" {
  job = Job.new(50, [
    stream("plain", "upload"),
    repeatable(delivered("saved", "upload")),
    repeatable(stream("late", "upload")),
    measure("peak", "plain saved"),
    delivered("level", "plain saved late", "peak"),
  ])
  expect Plan.new(job, repeated: [0, 1, 2, 3, 4, 5]).steps_in(1) == [5]
}
