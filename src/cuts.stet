// Finds the nodes of an undirected graph that lie on every path between two others. This is
// Hopcroft and Tarjan's search for cut vertices. The library's dominators would do, but they aren't
// proved.
part proofs/cuts

import graph { Graph }

pub spec fn is_edge(links: Graph, from: Int, to: Int) -> Bool {
  0 <= from < links.node_count and any target in links.successors(from) { target == to }
}

pub spec fn is_undirected(links: Graph) -> Bool {
  every from in 0..links.node_count {
    every to in links.successors(from) { is_edge(links, to, from) }
  }
}

// Whether each edge has the same mark at both ends, apart from the edges of `removed`.
pub spec fn follows_edges(links: Graph, removed: Int, marks: [Bool]) -> Bool {
  marks.size == links.node_count and every from in 0..links.node_count {
    every to in 0..links.node_count {
      if is_edge(links, from, to) and from != removed and to != removed { marks[from] == marks[to] }
    }
  }
}

// Whether a path from `a` to `b` avoids `removed`, so that no way of marking can tell them apart.
pub spec fn has_detour(links: Graph, removed: Int, a: Int, b: Int) -> Bool {
  0 <= a < links.node_count
    and 0 <= b < links.node_count
    and a != removed
    and b != removed
    and every marks: List<Bool> {
      if follows_edges(links, removed, marks) { marks[a] == marks[b] }
    }
}

// One search from a root, which then gives the cuts between it and any other node.
pub type Cuts { pub readonly links: ProofOnly<Graph>, pub readonly root: Size, search: Search }
  claim @search.is_of(@links, @root)

pub fn Cuts.new(links: Graph, root: Size) -> Cuts {
  require root < links.node_count
  proved require is_undirected(links)
  claim identical(result.links, proof_only(links)) and result.root == root

  Cuts { links: proof_only(links), root, search: Search(links, root) }
}

// The nodes that are on every path from `start` to the root, including those two, in the order in
// which a path meets them. It panics if there's no path.
pub fn Cuts.from(self, start: Size) -> List<Size> {
  proved require start < @links.node_count
  claim every node: Size {
    result.has(node) == not has_detour(@links, node, start, @root)
  }

  claim are_in_order(@links, result, @root)

  visits = @search.visits
  var at = @search.visit_of[start] else panic("a path leads from the start to the root")
  var cuts: List<Size> = [start]
  while at != 0 {
    invariant at < visits.size and cuts.has(start)
    invariant every cut in cuts { @search.is_below(cut, at) }
    invariant every node: Size {
      cuts.has(node)
        or has_detour(@links, node, start, @root)
        or has_detour(@links, node, start, visits[at].node)
    }

    visit = visits[at]
    parent = visits[visit.parent].node

    // The parent is a cut unless an edge from this visit or a descendant leads above it.
    if visit.lowest >= visit.parent {
      prove every cut in cuts { not has_detour(@links, parent, cut, @root) } by {
        is_cut_by_parent(@search, @links, @root, at, cut)
      }

      cuts.push(parent)
    } else {
      proof gets_past(@search, @links, @root, at, visit.parent)
    }

    at = visit.parent
  }

  cuts
}

// None is listed twice, and each stands between those before it and the root.
pub spec fn are_in_order(links: Graph, cuts: [Size], root: Int) -> Bool {
  every j in 0..cuts.size {
    every i in 0..j {
      cuts[i] != cuts[j] and not has_detour(links, cuts[j], cuts[i], root)
    }
  }
}

// ## The search

// Visits are numbered in the order in which a depth-first search begins them.
data Visit {
  node: Size,
  parent: Size,
  lowest: Size,  // The earliest visit that an edge leads to, from this one or a descendant.
  edges_done: Size = 0,
  end: Size = unfinished,  // Its descendants are the visits from the next one up to this.
}

const unfinished = Size.largest()

data Search { visits: List<Visit>, visit_of: List<Size?> }

// This is a loop, since a chain of retaggings can be longer than the stack is deep.
fn Search.new(links: Graph, root: Size) -> Search {
  require root < links.node_count
  proved require is_undirected(links)
  claim result.is_of(links, root)

  var search = Search {
    visits: [Visit { node: root, parent: 0, lowest: 0 }],
    visit_of: List.filled(links.node_count, none),
  }

  search.visit_of[root] = 0
  var at: Size = 0
  loop {
    invariant search.is_numbered(links, root)
    invariant search.is_tree()
    invariant search.has_edges(links)
    invariant search.has_ways_back(links)
    invariant at < search.visits.size and search.visits[at].end == unfinished
    invariant every v in at + 1..search.visits.size { search.visits[v].end != unfinished }

    visit = search.visits[at]
    if links.successors(visit.node).get(visit.edges_done) is some(target) {
      search.visits[at].edges_done += 1
      if search.visit_of[target] is some(known) {
        search.visits[at].lowest = min(visit.lowest, known)
      } else {
        next = search.visits.size
        search.visit_of[target] = next
        search.visits.push(Visit { node: target, parent: at, lowest: next })
        at = next
      }
    } else {
      search.visits[at].end = search.visits.size
      if at == 0 { return search }
      at = visit.parent
      search.visits[at].lowest = min(search.visits[at].lowest, visit.lowest)
    }
  }
}
