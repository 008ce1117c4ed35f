// Why a path in the graph is the same thing as a chain of shared tags.
part of links

// Whether any two sightings that share a tag have the same mark, apart from the one at `removed`.
pub spec fn follows_links(turtle: History, removed: Int, marks: [Bool]) -> Bool {
  marks.size == turtle.sightings.size and every i in 0..marks.size {
    every j in 0..marks.size {
      if i != removed and j != removed and share_a_tag(turtle.sightings[i], turtle.sightings[j]) {
        marks[i] == marks[j]
      }
    }
  }
}

pub proof fn members_without(sightings: [Sighting], removed: Int) {
  require 0 <= removed < sightings.size
  claim every i in 0..sightings.size {
    i == removed or sightings.without(removed).has(sightings[i])
  }

  claim every seen in sightings.without(removed) {
    any i in 0..sightings.size { i != removed and sightings[i] == seen }
  }
}

pub proof fn shares_with_itself(seen: Sighting) { claim share_a_tag(seen, seen) }

pub proof fn shared_tag_joins(turtle: History, removed: Int, i: Int, j: Int) {
  require 0 <= removed < turtle.sightings.size,
    0 <= i < turtle.sightings.size,
    0 <= j < turtle.sightings.size,
    i != removed,
    j != removed
  require i == j or share_a_tag(turtle.sightings[i], turtle.sightings[j])
  claim stay_joined(turtle, removed, i, j)
}

pub proof fn joins_alike(turtle: History, removed: Int, a: Int, b: Int) {
  require stay_joined(turtle, removed, a, b)
  claim 0 <= removed < turtle.sightings.size
    and 0 <= a < turtle.sightings.size
    and 0 <= b < turtle.sightings.size
    and a != removed
    and b != removed
  claim stay_joined(turtle, removed, b, a)
  claim every c in 0..turtle.sightings.size {
    stay_joined(turtle, removed, a, c) == stay_joined(turtle, removed, b, c)
  }

  claim every c in 0..turtle.sightings.size {
    stay_joined(turtle, removed, c, a) == stay_joined(turtle, removed, c, b)
  }
}

pub proof fn joined_are_marked_alike(turtle: History, removed: Int, marks: [Bool], a: Int, b: Int) {
  require follows_links(turtle, removed, marks), stay_joined(turtle, removed, a, b)
  claim marks[a] == marks[b]

  spec sightings = turtle.sightings
  spec side = sightings.filter(seen => is_marked(turtle, removed, marks, seen))
  prove every i in 0..sightings.size {
    if i != removed { side.has(sightings[i]) == marks[i] }
  } by {
    shares_with_itself(sightings[i])
  }

  prove is_cut_off(sightings.without(removed), side)
}

pub spec fn is_marked(turtle: History, removed: Int, marks: [Bool], seen: Sighting) -> Bool {
  opaque
  any i in 0..min(marks.size, turtle.sightings.size) {
    i != removed and marks[i] and turtle.sightings[i] == seen
  }
}

proof fn detours_are_chains(turtle: History, links: Graph) {
  require is_link_graph(links, turtle.sightings)
  claim every removed in 0..turtle.sightings.size {
    every a in 0..turtle.sightings.size {
      every b in 0..turtle.sightings.size {
        has_detour(links, removed, a, b) == stay_joined(turtle, removed, a, b)
      }
    }
  } by {
    if has_detour(links, removed, a, b) { detour_is_chain(turtle, links, removed, a, b) }
    if stay_joined(turtle, removed, a, b) { chain_is_detour(turtle, links, removed, a, b) }
  }
}

proof fn chain_is_detour(turtle: History, links: Graph, removed: Int, a: Int, b: Int) {
  require is_link_graph(links, turtle.sightings), stay_joined(turtle, removed, a, b)
  claim has_detour(links, removed, a, b)

  prove every marks: List<Bool> {
    if follows_edges(links, removed, marks) { marks[a] == marks[b] }
  } by {
    joined_are_marked_alike(turtle, removed, marks[..turtle.sightings.size], a, b)
  }
}

// Whether the node is a sighting that stays joined to `a`, or a tag of one.
spec fn is_reached(turtle: History, links: Graph, removed: Int, a: Int, node: Int) -> Bool {
  if node < turtle.sightings.size { return stay_joined(turtle, removed, a, node) }
  any i in 0..turtle.sightings.size {
    is_edge(links, i, node) and stay_joined(turtle, removed, a, i)
  }
}

proof fn tag_is_reached_alike(
  turtle: History,
  links: Graph,
  removed: Int,
  a: Int,
  at: Int,
  tag: Int,
) {
  require is_link_graph(links, turtle.sightings),
    0 <= at < turtle.sightings.size <= tag < links.node_count,
    at != removed,
    is_edge(links, at, tag)
  claim is_reached(turtle, links, removed, a, at) == is_reached(turtle, links, removed, a, tag)

  prove every i in 0..turtle.sightings.size {
    if is_edge(links, i, tag) and stay_joined(turtle, removed, a, i) {
      stay_joined(turtle, removed, a, at)
    }
  } by {
    shared_tag_joins(turtle, removed, i, at)
  }
}

proof fn detour_is_chain(turtle: History, links: Graph, removed: Int, a: Int, b: Int) {
  require is_link_graph(links, turtle.sightings), has_detour(links, removed, a, b)
  require 0 <= removed < turtle.sightings.size, a < turtle.sightings.size, b < turtle.sightings.size
  claim stay_joined(turtle, removed, a, b)

  spec marks =
    range_list(0, links.node_count).map(node => is_reached(turtle, links, removed, a, node))
  prove every from in 0..links.node_count {
    every to in 0..links.node_count {
      if is_edge(links, from, to) and from != removed and to != removed { marks[from] == marks[to] }
    }
  } by {
    tag_is_reached_alike(turtle, links, removed, a, min(from, to), max(from, to))
  }

  prove follows_edges(links, removed, marks)
  shared_tag_joins(turtle, removed, a, a)
}
