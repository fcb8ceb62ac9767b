// The terms of the claims about flows.
part of flows

spec fn has_source_finished(plan: Plan, round: Size, flow: Flow, processes: Processes) -> Bool {
  if flow.stream > 0 and plan.has_run(flow.stream, round) {
    processes.get(flow.stream) is some(writer) and writer.has_succeeded()
  }
}

// Whether `flow` carries `stream` to the input `at` of the step `id`.
spec fn feeds(flow: Flow, stream: Size, processes: Processes, id: Size, at: Int) -> Bool {
  flow.stream == stream
    and processes.get(id) is some(reader)
    and reader.inputs.get(at) is some(input)
    and any outlet in flow.outlets { identical(outlet.pipe, input.id()) }
}

// The rest describe the flows that `flows_in` has gathered so far.
spec fn are_sorted_by_round(
  plan: Plan,
  round: Size,
  live: Map<Size, Flow>,
  replayed: [Flow],
) -> Bool {
  every stream, flow in live {
    flow.stream == stream and stream < plan.first_runs.size and plan.has_run(stream, round)
  }
    and every flow in replayed {
      plan.first_runs.get(flow.stream) is some(made)
        and made < round
        and not plan.has_run(flow.stream, round)
    }
}

spec fn is_connected(
  plan: Plan,
  id: Size,
  processes: Processes,
  live: Map<Size, Flow>,
  replayed: [Flow],
) -> Bool {
  plan.job.steps.get(id) is some(step)
    and (step.output is :measurement or live.has(id))
    and every at, stream in step.reads { is_fed(stream, processes, id, at, live, replayed) }
}

spec fn is_fed(
  stream: Size,
  processes: Processes,
  id: Size,
  at: Int,
  live: Map<Size, Flow>,
  replayed: [Flow],
) -> Bool {
  (live.get(stream) is some(flow) and feeds(flow, stream, processes, id, at))
    or any each in replayed { feeds(each, stream, processes, id, at) }
}
