// Follows shared tags from sighting to sighting, to tell which are of the same turtle.
import graph
import ./sighting { Sighting, Tag }

pub spec fn share_a_tag(a: Sighting, b: Sighting) -> Bool {
  any mine in a.tags {
    any theirs in b.tags { mine.tag == theirs.tag }
  }
}

// Whether giving each sighting its label keeps together any two that share a tag.
pub spec fn follows_tags(sightings: [Sighting], labels: [Int]) -> Bool {
  labels.size == sightings.size and every i in 0..sightings.size {
    every j in 0..sightings.size {
      if share_a_tag(sightings[i], sightings[j]) { labels[i] == labels[j] }
    }
  }
}

// Labels each sighting with its turtle, which is the position of that turtle's first sighting.
pub fn label_turtles(sightings: [Sighting]) -> List<Size> {
  claim follows_tags(sightings, result)

  // Nothing else is joined: every way of following the tags keeps each of these turtles whole.
  claim every i in 0..sightings.size { result[i] <= i }
  claim every other: List<Int> {
    if follows_tags(sightings, other) {
      every i in 0..sightings.size { other[i] == other[result[i]] }
    }
  }

  var turtles = graph.UnionFind.new(), first_seen = Map<Tag, Size>()
  for at, seen in sightings {
    for place, reading in seen.tags {
      invariant every tag, first in first_seen { first <= at and sightings[first].has_tag(tag) }
      invariant every i in 0..at {
        every earlier in sightings[i].tags {
          first_seen.get(earlier.tag) is some(first)
            and turtles.smallest_in_set(first) == turtles.smallest_in_set(i)
        }
      }

      invariant every earlier in seen.tags[..place] {
        first_seen.get(earlier.tag) is some(first)
          and turtles.smallest_in_set(first) == turtles.smallest_in_set(at)
      }

      invariant every other: List<Int> {
        if follows_tags(sightings, other) {
          every i in 0..sightings.size { other[i] == other[turtles.smallest_in_set(i)] }
        }
      }

      first = first_seen.get_or_insert(reading.tag, at)
      prove share_a_tag(sightings[first], sightings[at])
      _ = turtles.union(first, at)
    }
  }

  turtles.labels(sightings.size)
}
