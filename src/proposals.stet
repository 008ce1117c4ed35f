// Finds the small edits to one sighting that would clear a flagged history.
part proofs/proposals

import ./clearing { clears }
import ./conflicts { is_clear, is_possible }
import ./diagnosis { Suspect }
import ./edits { Edit, edits_of, is_offered, makes }
import ./history { History, are_joined, is_cut_off }
import ./linking { share_a_tag }
import ./links
import ./remainder { Remainder }
import ./sighting { Reading, Sighting }

pub data Proposal { change: Edit, corrected: Sighting }

// Whether it makes one of the edits to the sighting at `at`, and leaves no turtle flagged.
pub spec fn is_due(turtle: History, at: Int, proposal: Proposal) -> Bool {
  sightings = turtle.sightings
  0 <= at < sightings.size
    and is_offered(proposal.change, sightings[at], sightings.flat_map(seen => seen.tags))
    and makes(proposal.change, sightings[at], proposal.corrected)
    and is_clear(sightings.without(at) + [proposal.corrected])
}

// These are in order of their sightings' ids. Whether each would be refused is for the caller to
// ask.
pub fn proposals_for(turtle: History) -> List<Proposal> {
  claim is_possible(turtle) or every proposal: Proposal {
    result.has(proposal) == any at in 0..turtle.sightings.size { is_due(turtle, at, proposal) }
  }

  // No proposal brings in a tag from outside, which could join her to a turtle that isn't checked.
  claim every proposal in result {
    every reading in proposal.corrected.tags {
      any seen in turtle.sightings { seen.has_tag(reading.tag) }
    }
  }

  // An edit leaves the other sightings' links and conflicts, so it can only clear a history that
  // removing its sighting would.
  suspects = clearing_suspects(turtle)
  worn = Set.of(turtle.sightings.flat_map(seen => copy seen.tags)).keys()

  var proposals = List<Proposal>()
  for done, suspect in suspects {
    invariant every proposal: Proposal {
      proposals.has(proposal)
        == any earlier in suspects[..done] { is_due(turtle, earlier.at, proposal) }
    }

    proposals.append(proposals_at(turtle, suspect, worn))
  }

  prove every at in 0..turtle.sightings.size {
    every proposal: Proposal {
      if is_due(turtle, at, proposal) { clears(turtle, at) and is_from_within(turtle, proposal) }
    }
  } by {
    removal_clears_too(turtle, at, proposal.corrected)
    due_is_from_within(turtle, at, proposal)
  }

  proposals
}

fn clearing_suspects(turtle: History) -> List<Suspect> {
  claim every suspect in result { is_clearing(turtle, suspect) }
  claim is_possible(turtle) or every at in 0..turtle.sightings.size {
    if clears(turtle, at) {
      any suspect in result { suspect.at == at }
    }
  }

  found = diagnosis.diagnose(turtle, 1)
  found.suspects
    .filter(suspect => suspect.clears_history)
    .sorted_by(suspect => turtle.sightings[suspect.at].id)
}

fn proposals_at(turtle: History, suspect: Suspect, worn: [Reading]) -> List<Proposal> {
  proved require is_clearing(turtle, suspect) and are_readings_of(worn, turtle)
  claim every proposal: Proposal { result.has(proposal) == is_due(turtle, suspect.at, proposal) }

  // If it joins two others that are in conflict, it still will unless one of its codes changes.
  seen = turtle.sightings[suspect.at]
  changes = edits_of(seen, worn).filter(change => change is :tag(_, _) or not suspect.is_link)
  prove every proposal: Proposal {
    is_due(turtle, suspect.at, proposal)
      == (changes.has(proposal.change) and is_clearing_edit(turtle, suspect.at, proposal))
  } by {
    same_readings_offer_alike(turtle, worn, seen, proposal.change)
    if suspect.is_link { link_needs_a_new_code(turtle, suspect.at, proposal) }
  }

  if changes.is_empty() { [] } else { try_each(turtle, suspect.at, changes) }
}

fn try_each(turtle: History, at: Size, changes: [Edit]) -> List<Proposal> {
  proved require at < turtle.sightings.size and clears(turtle, at)
  claim every proposal: Proposal {
    result.has(proposal)
      == (changes.has(proposal.change) and is_clearing_edit(turtle, at, proposal))
  }

  rest = Remainder(turtle, at)
  var proposals = List<Proposal>()
  for done, change in changes {
    invariant every proposal: Proposal {
      proposals.has(proposal)
        == (changes[..done].has(proposal.change) and is_clearing_edit(turtle, at, proposal))
    }

    corrected = change.applied_to(turtle.sightings[at])
    proof remainder.clear_if_it_fits(turtle.sightings.without(at), rest.turtles, corrected)
    proof edit_makes_one(turtle, at, Proposal { change, corrected })
    if rest.is_clear_with(corrected) { proposals.push(Proposal { change, corrected }) }
  }

  proposals
}
