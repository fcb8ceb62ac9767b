// What's printed on standard output. Rounds are numbered from 1 here.
import printf
import ./delivery { Delivery }
import ./process { Measurement }
import ./search { Choice }
import ./storage { Usage }

pub fn describe_plan(choice: Choice, disk_limit: Size?) -> Text {
  plan = choice.plan
  var text = ""
  for round in 0..plan.round_count() {
    ids = plan.steps_in(round)
    text.add("round {round + 1}: {ids.map(id => plan.job.steps[id].name).join(" ")}\n")
    for id in ids.filter(each => plan.is_parked(each)) {
      step = plan.job.steps[id]
      until = plan.last_uses[id] + 1
      text.add("  parks {step.name} until round {until} ends: about {short_size(step.size)}\n")
    }
  }

  text.add("estimated peak parked: {short_size(plan.parking().peak())}\n")
  if disk_limit is not none {
    text.add("estimated peak disk use: {short_size(plan.disk_use())}\n")
  }

  if not choice.is_best {
    text.add("there were too many plans to try, so another may park less\n")
  }

  text
}

pub fn describe_run(measurements: [Measurement], deliveries: [Delivery], peak: Usage) -> Text {
  var text = ""
  for each in measurements { text.add("measured {each.name}: {one_line(each.value)}\n") }
  for each in deliveries {
    text.add("delivered {one_line(each.name)}: {exact_size(each.size)}\n")
  }

  text.add("peak parked: {exact_size(peak.parked)}\n")
  text.add("peak disk use: {exact_size(peak.total)}\n")
  text
}

// A command's output mustn't be able to forge a line of the report, or control the terminal.
fn one_line(text: Str) -> Text { printf.replace_control_chars(text.replace("\n", " ")) }

fn exact_size(bytes: Int) -> Text {
  if bytes < 1024 { "{bytes} bytes" } else { "{bytes} bytes ({short_size(bytes)})" }
}

fn short_size(bytes: Int) -> Text { printf.format_size(bytes, :binary) }
