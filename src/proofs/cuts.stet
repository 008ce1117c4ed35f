// What a depth-first search has found, and why a visit's `lowest` says whether its parent is a cut.
part of cuts

spec fn Search.is_of(self, links: Graph, root: Int) -> Bool {
  is_undirected(links)
    and @is_numbered(links, root)
    and @is_tree()
    and @has_edges(links)
    and @has_ways_back(links)
    and every visit in @visits { visit.end != unfinished }
}

// The root is visited first, and no node is visited twice.
spec fn Search.is_numbered(self, links: Graph, root: Int) -> Bool {
  @visit_of.size == links.node_count
    and @visits.size >= 1
    and @visits[0].node == root
    and (every v in 0..@visits.size {
      @visits[v].node < links.node_count and @visit_of[@visits[v].node] == v
    })
    and (every node in 0..links.node_count {
      if @visit_of[node] is some(v) { v < @visits.size and @visits[v].node == node }
    })
}

// A visit lies within its parent's, and begins once its elder siblings have ended.
spec fn Search.is_tree(self) -> Bool {
  (every v in 0..@visits.size {
    @visits[v].lowest <= v < @visits[v].end
      and (@visits[v].end <= @visits.size or @visits[v].end == unfinished)
  })
    and (every v in 1..@visits.size {
      @visits[v].parent < v
        and @visits[v].end <= @visits[@visits[v].parent].end
        and (@visits[v].end == unfinished or @visits[@visits[v].parent].lowest <= @visits[v].lowest)
        and every between in @visits[v].parent + 1..v { @visits[between].end <= v }
    })
}

// No edge that a visit has followed leads before its `lowest`, or past its end.
spec fn Search.has_edges(self, links: Graph) -> Bool {
  every visit in @visits {
    visit.node < links.node_count
      and visit.edges_done <= links.successors(visit.node).size
      and (visit.end == unfinished or visit.edges_done == links.successors(visit.node).size)
      and every k in 0..visit.edges_done {
        @visit_of.get(links.successors(visit.node)[k]) is some(some(v))
          and visit.lowest <= v < visit.end
      }
  }
}

// Edges really lead from each visit to its parent, and by way of later visits to its `lowest`.
spec fn Search.has_ways_back(self, links: Graph) -> Bool {
  (every v in 1..@visits.size {
    @visits[v].parent < v and is_edge(links, @visits[@visits[v].parent].node, @visits[v].node)
  })
    and every v in 0..@visits.size {
      @visits[v].lowest == v or any w in 0..@visits.size {
        is_edge(links, @visits[v].node, @visits[w].node)
          and (w <= @visits[v].lowest or (w > v and @visits[w].lowest <= @visits[v].lowest))
      }
    }
}

// Whether the node's visit is `top`, or a descendant of it.
spec fn Search.is_below(self, node: Int, top: Int) -> Bool {
  0 <= node < @visit_of.size
    and 0 <= top < @visits.size
    and @visit_of[node] is some(v)
    and top <= v < @visits[top].end
}

// ## A visit whose `lowest` is before its parent has a way round it

proof fn climbs_to_root(search: Search, links: Graph, root: Int, v: Int, removed: Int) {
  require search.is_of(links, root), 0 <= v < removed < search.visits.size
  decreases v
  claim has_detour(links, search.visits[removed].node, search.visits[v].node, root)

  if v > 0 {
    climbs_to_root(search, links, root, search.visits[v].parent, removed)
  }
}

proof fn gets_past(search: Search, links: Graph, root: Int, v: Int, removed: Int) {
  require search.is_of(links, root),
    0 <= v < search.visits.size,
    search.visits[v].lowest < removed < v
  decreases search.visits.size - v
  claim has_detour(links, search.visits[removed].node, search.visits[v].node, root)

  spec visits = search.visits
  prove every w in 0..visits.size {
    if w <= visits[v].lowest or (w > v and visits[w].lowest <= visits[v].lowest) {
      has_detour(links, visits[removed].node, visits[w].node, root)
    }
  } by {
    if w > v {
      gets_past(search, links, root, w, removed)
    } else {
      climbs_to_root(search, links, root, w, removed)
    }
  }
}

// ## From any other visit and its descendants, edges lead out only to its parent

proof fn stays_within(search: Search, top: Int, v: Int) {
  require search.is_tree(), 0 <= top <= v < search.visits.size, v < search.visits[top].end
  require every visit in search.visits { visit.end != unfinished }
  decreases v
  claim search.visits[v].end <= search.visits[top].end
    and search.visits[top].lowest <= search.visits[v].lowest

  if v > top { stays_within(search, top, search.visits[v].parent) }
}

proof fn edge_is_followed(search: Search, links: Graph, root: Int, v: Int, to: Int) {
  require search.is_of(links, root),
    0 <= v < search.visits.size,
    is_edge(links, search.visits[v].node, to)
  claim 0 <= to < links.node_count
    and search.visit_of[to] is some(w)
    and search.visits[v].lowest <= w < search.visits[v].end
}

proof fn edge_stays_below(search: Search, links: Graph, root: Int, top: Int, from: Int, to: Int) {
  require search.is_of(links, root),
    1 <= top < search.visits.size,
    search.visits[top].lowest >= search.visits[top].parent
  require search.is_below(from, top),
    is_edge(links, from, to),
    to != search.visits[search.visits[top].parent].node
  claim search.is_below(to, top)

  if search.visit_of[from] is some(v) {
    stays_within(search, top, v)
    if search.visit_of[to] is some(w) { edge_is_followed(search, links, root, w, from) }
  }
}

proof fn is_cut_by_parent(search: Search, links: Graph, root: Int, top: Int, node: Int) {
  require search.is_of(links, root),
    1 <= top < search.visits.size,
    search.visits[top].lowest >= search.visits[top].parent
  require search.is_below(node, top)
  claim not has_detour(links, search.visits[search.visits[top].parent].node, node, root)

  spec removed = search.visits[search.visits[top].parent].node
  spec marks = range_list(0, links.node_count).map(n => search.is_below(n, top))
  prove every from in 0..links.node_count {
    every to in 0..links.node_count {
      if is_edge(links, from, to) and marks[from] and to != removed { marks[to] }
    }
  } by {
    edge_stays_below(search, links, root, top, from, to)
  }
}
