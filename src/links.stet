// Which sightings of a history hold two others together.
part proofs/links

import graph { Graph }
import ./cuts { Cuts, follows_edges, has_detour, is_edge, is_undirected }
import ./history { History, are_joined, is_cut_off }
import ./linking { share_a_tag }
import ./sighting { Sighting, Tag }

// Whether the sightings at `a` and `b` are still there, and still one turtle, without the one at
// `removed`.
pub spec fn stay_joined(turtle: History, removed: Int, a: Int, b: Int) -> Bool {
  opaque
  sightings = turtle.sightings
  0 <= removed < sightings.size
    and 0 <= a < sightings.size
    and 0 <= b < sightings.size
    and a != removed
    and b != removed
    and are_joined(sightings.without(removed), sightings[a], sightings[b])
}

// Whether `chain` has each sighting whose removal parts `from` and `to`, and no other. Each is
// listed once, and stands between `to` and those before it.
pub spec fn is_chain(turtle: History, chain: [Size], from: Int, to: Int) -> Bool {
  (every at: Size {
    chain.has(at) == (at < turtle.sightings.size and not stay_joined(turtle, at, from, to))
  })
    and every j in 0..chain.size {
      every i in 0..j {
        chain[i] != chain[j] and not stay_joined(turtle, chain[j], chain[i], to)
      }
    }
}

pub fn chain_between(turtle: History, links: Graph, search: Cuts, from: Size) -> List<Size> {
  proved require is_link_graph(links, turtle.sightings)
    and identical(search.links, proof_only(links))
  proved require from < turtle.sightings.size and search.root < turtle.sightings.size
  claim is_chain(turtle, result, from, search.root)

  proof detours_are_chains(turtle, links)
  nodes = search.from(from)
  var chain = List<Size>()
  for at, node in nodes {
    invariant every cut: Size {
      chain.has(cut) == (cut < turtle.sightings.size and nodes[..at].has(cut))
    }

    if node < turtle.sightings.size { chain.push(node) }
  }

  chain
}

pub spec fn is_link_graph(links: Graph, sightings: [Sighting]) -> Bool {
  count = sightings.size
  count <= links.node_count
    and is_undirected(links)
    and (every from in 0..links.node_count {
      every to in 0..links.node_count {
        if is_edge(links, from, to) { (from < count) != (to < count) }
      }
    })
    and every i in 0..count {
      every j in 0..count {
        share_a_tag(sightings[i], sightings[j]) == any tag in count..links.node_count {
          is_edge(links, i, tag) and is_edge(links, j, tag)
        }
      }
    }
}

// Has a node for each sighting, then one for each tag, and edges both ways between a sighting and
// its tags.
pub fn link_graph(sightings: [Sighting]) -> Graph {
  claim is_link_graph(result, sightings)

  var tag_nodes = Map<Tag, Int>(), edges = List<(Int, Int)>()
  spec var tags = List<Tag>()
  for at, seen in sightings {
    for place, reading in seen.tags {
      invariant tags.size == tag_nodes.size
      invariant every tag, node in tag_nodes {
        sightings.size <= node < sightings.size + tags.size and tags[node - sightings.size] == tag
      }

      invariant every (from, to) in edges { edges.has((to, from)) }
      invariant every (from, to) in edges {
        is_worn(sightings, tags, from, to) or is_worn(sightings, tags, to, from)
      }

      invariant every i in 0..at {
        every earlier in sightings[i].tags {
          tag_nodes.get(earlier.tag) is some(node) and edges.has((i, node))
        }
      }

      invariant every earlier in seen.tags[..place] {
        tag_nodes.get(earlier.tag) is some(node) and edges.has((at, node))
      }

      spec tags = if tag_nodes.has(reading.tag) { tags } else { tags + [reading.tag] }
      unused = sightings.size + tag_nodes.size
      node = tag_nodes.get_or_insert(reading.tag, unused)
      edges.push((at, node))
      edges.push((node, at))
    }
  }

  links = Graph.from_edges(sightings.size + tag_nodes.size, edges)
    else panic("a history has fewer than 2^29 readings")
  prove every from in 0..links.node_count {
    every to in 0..links.node_count { is_edge(links, from, to) == edges.has((from, to)) }
  }

  links
}

spec fn is_worn(sightings: [Sighting], tags: [Tag], at: Int, node: Int) -> Bool {
  0 <= at < sightings.size
    and sightings.size <= node < sightings.size + tags.size
    and any reading in sightings[at].tags { reading.tag == tags[node - sightings.size] }
}
