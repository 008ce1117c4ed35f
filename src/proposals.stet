// Finds the small edits to one sighting that would clear a flagged history.
import ./diagnosis
import ./edits { Edit, edits_of }
import ./history { History }
import ./remainder { Remainder }
import ./sighting { Sighting }

pub data Proposal { change: Edit, corrected: Sighting }

// These are in order of their sightings' ids. Whether each would be refused is for the caller to
// ask.
pub fn proposals_for(turtle: History) -> List<Proposal> {
  // An edit leaves the other sightings' links and conflicts, so it can only clear a history that
  // removing its sighting would.
  suspects = diagnosis.diagnose(turtle, 1).suspects
    .filter(suspect => suspect.clears_history)
    .sorted_by(suspect => turtle.sightings[suspect.at].id)
  worn = Set.of(turtle.sightings.flat_map(seen => copy seen.tags)).keys()

  var proposals = List<Proposal>()
  for suspect in suspects {
    seen = turtle.sightings[suspect.at]

    // If it joins two others that are in conflict, it still will unless one of its codes changes.
    changes = edits_of(seen, worn).filter(change => change is :tag(_, _) or not suspect.is_link)
    if changes.is_empty() { continue }

    rest = Remainder(turtle, suspect.at)
    for change in changes {
      corrected = change.applied_to(seen)
      if rest.is_clear_with(corrected) { proposals.push(Proposal { change, corrected }) }
    }
  }

  proposals
}
