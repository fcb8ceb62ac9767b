// What's printed on standard output. Rounds are numbered from 1 here.
import printf
import ./search { Choice }

pub fn describe_plan(choice: Choice) -> Text {
  plan = choice.plan
  var text = ""
  for round in 0..plan.round_count() {
    ids = plan.steps_in(round)
    text.add("round {round + 1}: {ids.map(id => plan.job.steps[id].name).join(" ")}\n")
    for id in ids.filter(each => plan.is_parked(each)) {
      step = plan.job.steps[id]
      until = plan.last_rounds[id] + 1
      text.add("  parks {step.name} until round {until} ends: about {short_size(step.size)}\n")
    }
  }

  text.add("estimated peak parked: {short_size(plan.parking().peak)}\n")
  if not choice.is_best {
    text.add("there were too many plans to try, so another may park less\n")
  }

  text
}

fn short_size(bytes: Int) -> Text { printf.format_size(bytes, :binary) }
