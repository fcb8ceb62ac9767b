// Finds where a round's pipes could jam. That takes branches of a stream that meet again: a step
// may want all of one branch first, while the other's full pipe holds up their common source.
import ./plan { Plan }

// The steps that lie on a loop of the round's pipes, or between two, whichever way the data flows.
pub fn steps_in_loops(plan: Plan, round: Size) -> Set<Size> {
  var neighbors = Map<Size, List<Size>>()
  for id in plan.steps_in(round) {
    for stream in plan.job.steps[id].reads.filter(each => plan.rounds[each] == round) {
      neighbors.get_or_insert(id, []).push(stream)
      neighbors.get_or_insert(stream, []).push(id)
    }
  }

  // Loops are what's left once the dead ends have been trimmed away.
  var to_check = neighbors.keys()
  while to_check.pop() is some(id) {
    if not (neighbors.get(id) is some(near) and near.size <= 1) { continue }
    for other in neighbors.swap_remove(id) else [] {
      neighbors[other].retain(each => each != id)
      to_check.push(other)
    }
  }

  Set.of(neighbors.keys())
}
