// Puts steps in an order in which each comes after those that it waits for, or finds a circle.
// Steps are numbered from 0, and `waits[step]` lists the steps that it waits for.

// Each member waits for the next one, and the last waits for the first.
pub data Circle { members: List<Size> }

pub spec fn waits_for(waits: [List<Size>], step: Int, other: Int) -> Bool {
  0 <= step < waits.size and any each in waits[step] { each == other }
}

// Whether each step of `path` waits for the next.
pub spec fn is_chain(waits: [List<Size>], path: [Size]) -> Bool {
  every i in 1..path.size { waits_for(waits, path[i - 1], path[i]) }
}

pub spec fn is_circle(waits: [List<Size>], path: [Size]) -> Bool {
  path.size > 0 and is_chain(waits, path) and waits_for(waits, path[path.size - 1], path[0])
}

// Whether no step is repeated, and each comes after all those that it waits for.
pub spec fn is_in_order(waits: [List<Size>], order: [Size]) -> Bool {
  every at, step in order {
    step < waits.size
      and not order[..at].has(step)
      and every other in waits[step] { order[..at].has(other) }
  }
}

// Returns all the steps. They keep their order, except where one has to move ahead of another.
pub fn dependency_order(waits: [List<Size>]) -> List<Size> {
  require every others in waits {
    every other in others { other < waits.size }
  }

  claim if succeeds { is_in_order(waits, result) }
  claim if succeeds {
    every step in 0..waits.size { result.has(step) }
  }

  claim if succeeds {
    result.size == waits.size and result.all_distinct(step => step)
  }

  // It fails exactly when there's a circle.
  claim if fails Circle(circle) { is_circle(waits, circle.members) }
  claim if succeeds {
    every path: List<Size> { not is_circle(waits, path) }
  }

  var order = List<Size>(), is_placed = List.filled(waits.size, false)
  for start in 0..waits.size {
    var path: List<Size> = [start]
    while path.last() is some(step) {
      invariant is_placed.size == waits.size and is_in_order(waits, order)
      invariant every each in 0..waits.size { is_placed[each] == order.has(each) }
      invariant is_chain(waits, path) and every each in path { each < waits.size }
      invariant if path.is_empty() { is_placed[start] } else { path[0] == start }

      if waits[step].first_where(other => not is_placed[other]) is some(next) {
        if path.find(next) is some(at) { fail Circle { members: path[at..] } }
        path.push(next)
      } else {
        if not is_placed[step] { order.push(step) }
        is_placed[step] = true
        path.pop()
      }
    }
  }

  proof pigeonhole_in_range(order, step => step, 0, waits.size)
  proof pigeonhole(range_list(0, waits.size), step => step, order.map(step => Int(step)))
  prove every path: List<Size> { not is_circle(waits, path) } by {
    order_rules_out_circle(waits, order, path)
  }

  order
}

// Each step of a chain comes earlier in the order than the one before, so it can't come back round.
proof fn order_rules_out_circle(waits: [List<Size>], order: [Size], path: [Size]) {
  require is_in_order(waits, order)
  require every step: Size {
    if step < waits.size { order.has(step) }
  }

  claim not is_circle(waits, path)

  prove every step: Size {
    every other: Size {
      if waits_for(waits, step, other) { place(order, other) < place(order, step) }
    }
  }

  if is_circle(waits, path) {
    prove every i in 0..path.size { place(order, path[i]) <= place(order, path[0]) }
  }
}

spec fn place(order: [Size], step: Size) -> Int { order.find(step) else order.size }
