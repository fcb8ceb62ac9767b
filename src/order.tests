test "a step moves ahead of one that waits for it, and the rest stay in order" {
  expect dependency_order([[], [0], [3, 1], [0], []]) == [0, 1, 3, 2, 4]
  expect dependency_order([]) == []
}

test "a circle names its members, and not the steps that only lead to it" {
  expect dependency_order([[1], [2], [3], [1]]) fails Circle { members: [1, 2, 3] }
  expect dependency_order([[], [1]]) fails Circle { members: [1] }
}

type Node = Int where 0 <= it < 6

test "it fails exactly when some step can reach itself" (edges: List<(Node, Node)>) {
  var waits = List.filled(6, List<Size>())
  for (step, other) in edges { waits[step].push(other) }

  var reaches = Set<(Int, Int)>()
  for (step, other) in edges { reaches.add((step, other)) }
  for via in 0..6 {
    for a in 0..6 {
      for b in 0..6 {
        if reaches.has((a, via)) and reaches.has((via, b)) { reaches.add((a, b)) }
      }
    }
  }

  if reaches.any(((a, b)) => a == b) {
    expect dependency_order(waits) fails Circle { .. }
  } else {
    expect dependency_order(waits).sorted() == [0, 1, 2, 3, 4, 5]
  }
}
