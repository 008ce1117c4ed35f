// Why the edits that aren't tried couldn't have cleared the history.
part of proposals

spec fn is_clearing(turtle: History, suspect: Suspect) -> Bool {
  suspect.at < turtle.sightings.size
    and clears(turtle, suspect.at)
    and (not suspect.is_link or has_conflict_beside(turtle, suspect.at))
}

spec fn has_conflict_beside(turtle: History, at: Int) -> Bool {
  any later in 0..turtle.sightings.size {
    any earlier in 0..later {
      earlier != at and later != at and conflicts.is_conflict(turtle, earlier, later)
    }
  }
}

spec fn is_clearing_edit(turtle: History, at: Int, proposal: Proposal) -> Bool {
  opaque
  0 <= at < turtle.sightings.size
    and makes(proposal.change, turtle.sightings[at], proposal.corrected)
    and is_clear(turtle.sightings.without(at) + [proposal.corrected])
}

spec fn are_readings_of(worn: [Reading], turtle: History) -> Bool {
  every reading: Reading {
    worn.has(reading) == turtle.sightings.flat_map(seen => seen.tags).has(reading)
  }
}

proof fn same_readings_offer_alike(turtle: History, worn: [Reading], seen: Sighting, change: Edit) {
  require are_readings_of(worn, turtle)
  claim is_offered(change, seen, worn)
    == is_offered(change, seen, turtle.sightings.flat_map(one => one.tags))
}

proof fn edit_makes_one(turtle: History, at: Int, made: Proposal) {
  require 0 <= at < turtle.sightings.size, makes(made.change, turtle.sightings[at], made.corrected)
  claim is_clearing_edit(turtle, at, made)
    == is_clear(turtle.sightings.without(at) + [made.corrected])
  claim every other: Proposal {
    if other.change == made.change and is_clearing_edit(turtle, at, other) { other == made }
  }
}

proof fn removal_clears_too(turtle: History, at: Int, corrected: Sighting) {
  require 0 <= at < turtle.sightings.size, is_clear(turtle.sightings.without(at) + [corrected])
  claim clears(turtle, at)

  remainder.more_keep_joins(turtle.sightings.without(at), corrected)
}

spec fn is_from_within(turtle: History, proposal: Proposal) -> Bool {
  every reading in proposal.corrected.tags {
    any seen in turtle.sightings {
      any worn in seen.tags { worn.tag == reading.tag }
    }
  }
}

proof fn due_is_from_within(turtle: History, at: Int, proposal: Proposal) {
  require is_due(turtle, at, proposal)
  claim is_from_within(turtle, proposal)
}

proof fn same_codes_keep_joins(turtle: History, at: Int, corrected: Sighting, side: [Sighting]) {
  require 0 <= at < turtle.sightings.size
  require every other in turtle.sightings {
    if share_a_tag(turtle.sightings[at], other) { share_a_tag(corrected, other) }
  }

  require is_cut_off(turtle.sightings.without(at) + [corrected], side)
  claim every a in turtle.sightings.without(at) { side.has(a) == side.has(corrected) }

  spec sightings = turtle.sightings
  spec rest = sightings.without(at)
  links.members_without(sightings, at)

  // With the sighting back in its correction's place, this is a side of the whole history.
  spec before =
    sightings.filter(seen => if rest.has(seen) { side.has(seen) } else { side.has(corrected) })

  prove is_cut_off(sightings, before)
  links.shares_with_itself(sightings[at])
  prove every a in rest { are_joined(sightings, a, sightings[at]) }
}

proof fn link_needs_a_new_code(turtle: History, at: Int, proposal: Proposal) {
  require has_conflict_beside(turtle, at)
  claim proposal.change is :tag(_, _) or not is_clearing_edit(turtle, at, proposal)

  if proposal.change is not :tag(_, _) and is_clearing_edit(turtle, at, proposal) {
    spec sightings = turtle.sightings
    spec all = sightings.without(at) + [proposal.corrected]

    prove every side: List<Sighting> {
      if is_cut_off(all, side) {
        every a in sightings.without(at) { side.has(a) == side.has(proposal.corrected) }
      }
    } by {
      same_codes_keep_joins(turtle, at, proposal.corrected, side)
    }

    prove every later in 0..sightings.size {
      every earlier in 0..later {
        if earlier != at and later != at { not conflicts.is_conflict(turtle, earlier, later) }
      }
    } by {
      prove are_joined(all, sightings[earlier], sightings[later])
    }
  }
}
