import ./job { Declaration, Job }
import ./samples { delivered, measure, stream }

fn looped(declarations: [Declaration], round: Size = 0) -> Text {
  plan = Plan.new(Job.new(1, declarations))
  steps_in_loops(plan, round).keys().sorted().map(id => plan.job.steps[id].name).join(" ")
}

test "branches that never meet again make no loop, and nor do two sources that meet" {
  expect looped([delivered("a", "upload"), delivered("b", "upload")]) == ""
  expect looped([stream("intro", ""), delivered("mix", "intro upload")]) == ""
}

test "branches that meet again make a loop, without what hangs off it" {
  expect looped([
    stream("pcm", "upload"),
    stream("left", "pcm"),
    measure("peak", "left"),
    stream("mix", "left pcm"),
    delivered("mp3", "mix"),
  ]) == "pcm left mix"
  expect looped([delivered("twice", "upload upload")]) == "upload twice"
}

test "a stream from an earlier round closes no loop" {
  expect looped([measure("peak", "upload"), delivered("twice", "upload upload", "peak")], 1) == ""
}
