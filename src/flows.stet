// Joins a round's streams to the pipes of the commands that read them, and gives each to a relay.
part flows_rules

import io
import tasks
import ./jams { Jams, Pipes }
import ./plan { Plan }
import ./process { Processes }
import ./relay { Differed, Outlet, OverLimit, relay }
import ./storage { Storage }

// One reading of a stream, and the pipes that it goes to.
pub data Flow { stream: Size, outlets: List<Outlet> }

// A stream that's made in this round flows to all its readers at once. One from an earlier round is
// read from disk for each of them, so that none waits for another.
pub fn flows_in(plan: Plan, round: Size, processes: Processes) -> List<Flow> {
  // Each stream of the round has one flow, so its source is read once.
  claim every id, step in plan.job.steps {
    if plan.has_run(id, round) and step.output is :stream {
      any flow in result { flow.stream == id }
    }
  }

  claim every flow in result {
    flow.stream < plan.first_runs.size and plan.first_runs[flow.stream] <= round
  }

  claim every j, flow in result {
    if plan.has_run(flow.stream, round) {
      every i in 0..j { result[i].stream != flow.stream }
    }
  }

  // Each of a step's pipes is in a flow of the stream that it reads there.
  claim every id, step in plan.job.steps {
    if plan.has_run(id, round) {
      every at, stream in step.reads {
        any flow in result { feeds(flow, stream, processes, id, at) }
      }
    }
  }

  var live = Map<Size, Flow>(), replayed = List<Flow>()
  ids = plan.steps_in(round)
  for done, id in ids {
    invariant are_sorted_by_round(plan, round, live, replayed)
    invariant every stream, _ in live { ids[..done].has(stream) }
    invariant every each in ids[..done] { is_connected(plan, each, processes, live, replayed) }

    step = plan.job.steps[id]
    prove not live.has(id)
    if step.output is :stream { live[id] = Flow { stream: id, outlets: [] } }
    for at, stream in step.reads {
      invariant are_sorted_by_round(plan, round, live, replayed)
      invariant every each, _ in live { ids[..=done].has(each) }
      invariant every each in ids[..done] { is_connected(plan, each, processes, live, replayed) }
      invariant step.output is :measurement or live.has(id)
      invariant every input in 0..at {
        is_fed(step.reads[input], processes, id, input, live, replayed)
      }

      prove if plan.has_run(stream, round) { ids[..done].has(stream) and live.has(stream) }
      outlet = Outlet { pipe: processes[id].inputs[at].id(), step: id }
      if edit live.get(stream) is some(flow) {
        flow.outlets.push(outlet)
      } else {
        replayed.push(Flow { stream, outlets: [outlet] })
      }
    }
  }

  live.values() + replayed
}

pub fn carry_all(plan: Plan, round: Size, flows: [Flow], processes: Processes, storage: Storage) {
  claim if succeeds {
    every flow in flows {
      any carry(flow: carried) returned _ { identical(carried, flow) }
    }
  }

  claim if succeeds {
    every flow in flows { has_source_finished(plan, round, flow, processes) }
  }

  claim if succeeds { carry.calls.size == flows.size }

  with Jams = Pipes.new() {
    _ = tasks.map(flows, flow => carry(plan, round, flow, processes, storage))
  }
}

fn carry(plan: Plan, round: Size, flow: Flow, processes: Processes, storage: Storage) {
  claim relay.relay.calls.size <= 1
  claim if succeeds {
    relay returned _ and has_source_finished(plan, round, flow, processes)
  }

  // A stream comes from its own step and goes to its own file, which is where later rounds read it.
  claim before relay(stream, source, file, outlets, is_repeated) {
    stream == flow.stream
      and identical(outlets, flow.outlets)
      and plan.job.steps.get(flow.stream) is some(maker)
      and match source {
        :file(kept) => not plan.has_run(flow.stream, round)
          and file is none
          and storage.file(flow.stream) is some(own)
          and identical(kept, own)
        :upload => plan.first_runs[flow.stream] == round
          and maker.source is :upload
          and identical(file, storage.file(flow.stream))
        :command(writer) => plan.has_run(flow.stream, round)
          and processes.get(flow.stream) is some(own)
          and identical(writer, own)
          and is_repeated == plan.is_repeated(flow.stream)
          and identical(file, storage.file(flow.stream))
      }
  }

  id = flow.stream
  step = plan.job.steps[id]
  {
    if not plan.runs_in(id, round) {
      file = storage.file(id) else panic("a stream is kept until its last round")
      relay(id, :file(file), none, flow.outlets)
    } else if step.source is :upload {
      relay(id, :upload, storage.file(id), flow.outlets)
    } else {
      relay(id, :command(processes[id]), storage.file(id), flow.outlets, plan.is_repeated(id))
    }
  } catch e {
    match e {
      io.Error(problem) => fail relay.unwritable(step.name, "{problem.reason}")
      OverLimit(problem) => fail problem.as_failure_of(step.name)
      Differed(problem) => fail problem.as_failure_of(step.name, round)
      else => fail e
    }
  }
}
