// What's left of a history without one sighting. It can say whether another in that one's place
// would be flagged, without following the tags again. A long history can have thousands to try.
import ./clearing
import ./history { History }
import ./impossible { are_at_odds }
import ./sighting { Flipper, Sighting, Tag }

data Wearer { turtle: Size, flipper: Flipper }

// Turtles are given as positions in `turtles`. None is flagged, so each tag is on one flipper.
pub type Remainder {
  turtles: List<History>,
  wearers: Map<Tag, Wearer>,
  clashes: List<(Size, Size)>,  // Each two turtles that couldn't be one.
}

// The history has to be clear without the sighting at `removed`.
pub fn Remainder.new(turtle: History, removed: Size) -> Remainder {
  turtles = clearing.turtles_without(turtle, removed)
  Remainder { wearers: wearers_of(turtles), clashes: clashes_among(turtles), turtles }
}

fn wearers_of(turtles: [History]) -> Map<Tag, Wearer> {
  var wearers = Map<Tag, Wearer>()
  for at, turtle in turtles {
    for seen in turtle.sightings {
      for reading in seen.tags {
        wearers[reading.tag] = Wearer { turtle: at, flipper: reading.flipper }
      }
    }
  }

  wearers
}

fn clashes_among(turtles: [History]) -> List<(Size, Size)> {
  var clashes = List<(Size, Size)>()
  for j in 0..turtles.size {
    for i in 0..j {
      if turtles[j].sightings.any(seen => rules_out(turtles[i], seen)) { clashes.push((i, j)) }
    }
  }

  clashes
}

fn rules_out(turtle: History, other: Sighting) -> Bool {
  turtle.sightings.any(seen => are_at_odds(seen, other))
}

// Whether no turtle would be flagged once this sighting had joined those that it shares a tag with.
pub fn Remainder.is_clear_with(self, added: Sighting) -> Bool {
  var joined = List<Size>()
  for reading in added.tags {
    wearer = @wearers.get(reading.tag) else continue
    if wearer.flipper != reading.flipper { return false }
    joined.push_unique(wearer.turtle)
  }

  not @clashes.any(((i, j)) => joined.has(i) and joined.has(j))
    and not joined.any(at => rules_out(@turtles[at], added))
}
