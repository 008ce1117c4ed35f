// What's left of a history without one sighting. It can say whether another in that one's place
// would be flagged, without following the tags again. A long history can have thousands to try.
part proofs/remainder

import ./clearing { clears }
import ./conflicts { is_clear }
import ./history { History, are_joined, are_turtles_of, is_cut_off }
import ./impossible { are_in_conflict_unordered, could_be_one, could_follow, tags_stayed }
import ./linking { share_a_tag }
import ./links
import ./sighting { Flipper, Reading, Sighting, Tag }

data Wearer { turtle: Size, flipper: Flipper }

// Turtles are given as positions in `turtles`. None is flagged, so each tag is on one flipper.
pub type Remainder {
  pub readonly turtles: List<History>,
  wearers: Map<Tag, Wearer>,
  clashes: List<(Size, Size)>,  // Each two turtles that couldn't be one.
}
  claim are_apart(@turtles) and are_wearers(@wearers, @turtles) and are_clashes(@clashes, @turtles)

pub fn Remainder.new(turtle: History, removed: Size) -> Remainder {
  proved require removed < turtle.sightings.size and clears(turtle, removed)
  claim are_turtles_of(result.turtles, turtle.sightings.without(removed))

  turtles = clearing.turtles_without(turtle, removed)
  proof clear_turtles_are_apart(turtle.sightings.without(removed), turtles)
  Remainder { wearers: wearers_of(turtles), clashes: clashes_among(turtles), turtles }
}

fn wearers_of(turtles: [History]) -> Map<Tag, Wearer> {
  proved require are_apart(turtles)
  claim are_wearers(result, turtles)

  var wearers = Map<Tag, Wearer>()
  for at, turtle in turtles {
    for done, seen in turtle.sightings {
      for place, reading in seen.tags {
        invariant are_real(wearers, turtles)
        invariant every i in 0..at {
          every earlier in turtles[i].sightings { has_tags(wearers, earlier.tags) }
        }

        invariant every earlier in turtle.sightings[..done] { has_tags(wearers, earlier.tags) }
        invariant has_tags(wearers, seen.tags[..place])

        wearers[reading.tag] = Wearer { turtle: at, flipper: reading.flipper }
      }
    }
  }

  wearers
}

fn clashes_among(turtles: [History]) -> List<(Size, Size)> {
  proved require are_apart(turtles)
  claim are_clashes(result, turtles)

  var clashes = List<(Size, Size)>()
  for j in 0..turtles.size {
    for i in 0..j {
      invariant every (a, b) in clashes {
        a < b < turtles.size and not could_join(turtles[a], turtles[b])
      }

      invariant every b in 0..turtles.size {
        every a in 0..b {
          if b < j or (b == j and a < i) {
            could_join(turtles[a], turtles[b]) or clashes.has((a, b))
          }
        }
      }

      if do_clash(turtles[i], turtles[j]) { clashes.push((i, j)) }
    }
  }

  clashes
}

fn do_clash(first: History, second: History) -> Bool {
  proved require every b in second.sightings {
    every a in first.sightings { tags_stayed(a, b) }
  }

  claim result == not could_join(first, second)

  second.sightings.any(seen => rules_out(first, seen))
}

fn rules_out(turtle: History, other: Sighting) -> Bool {
  proved require every seen in turtle.sightings { tags_stayed(seen, other) }
  claim result == not could_have(turtle, other)

  turtle.sightings.any(seen => are_in_conflict_unordered(seen, other, compares_tags: false))
}

// Whether no turtle would be flagged once this sighting had joined those that it shares a tag with.
pub fn Remainder.is_clear_with(self, added: Sighting) -> Bool {
  claim result == fits(@turtles, added)

  joined = @joined_by(added) else return false
  not @clashes.any(((i, j)) => joined.has(i) and joined.has(j))
    and not joined.any(at => rules_out(@turtles[at], added))
}

// The turtles that it shares a tag with, or none if it has one of those tags on another flipper.
fn Remainder.joined_by(self, added: Sighting) -> List<Size>? {
  claim if result is some(joined) {
    (every at: Size {
      joined.has(at) == (at < @turtles.size and touches(@turtles[at], added))
    })
      and every turtle in @turtles {
        every seen in turtle.sightings { tags_stayed(seen, added) }
      }
  } else {
    not fits(@turtles, added)
  }

  var joined = List<Size>()
  for place, reading in added.tags {
    invariant every earlier in added.tags[..place] {
      if @wearers.get(earlier.tag) is some(its) {
        its.flipper == earlier.flipper and joined.has(its.turtle)
      }
    }

    wearer = @wearers.get(reading.tag) else continue
    if wearer.flipper != reading.flipper { return none }
    joined.push_unique(wearer.turtle)
  }

  joined
}
