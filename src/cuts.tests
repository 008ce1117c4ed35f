fn undirected(node_count: Size, edges: [(Int, Int)]) -> Graph {
  Graph.from_edges(node_count, edges.flat_map(((a, b)) => [(a, b), (b, a)]))
    else panic("those aren't its nodes")
}

test "a path has to pass where two rings meet, but no other node of either" {
  links = undirected(7, [(0, 1), (1, 2), (2, 0), (2, 3), (3, 4), (4, 5), (5, 2), (4, 6)])
  expect Cuts(links, 0).from(6) == [6, 4, 2, 0]
  expect Cuts(links, 3).from(5) == [5, 3]
  expect Cuts(links, 3).from(3) == [3]
}

type Node = Int where 0 <= it < 9

test "the cuts are the library's dominators" (edges: List<(Node, Node)>, root: Node) {
  links = undirected(9, edges.map(((a, b)) => (Int(a), Int(b))))
  (cuts, dominators) = (Cuts(links, root), links.dominators(root))
  for start in links.reachable([root]) {
    var expected: List<Size> = [start], node: Size = start
    while node != root {
      node = dominators.immediate_dominator(node) else panic("it can be reached")
      expected.push(node)
    }

    expect cuts.from(start) == expected
  }
}
