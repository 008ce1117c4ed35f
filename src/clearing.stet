// Finds the sightings whose removal leaves no flag, in a history with too many conflicts to trace.
part proofs/clearing

import ./conflicts { Conflict, is_clear, is_conflict, is_possible }
import ./history { History, are_joined, are_turtles_of }
import ./impossible { could_follow }
import ./linking { share_a_tag }
import ./links { stay_joined }
import ./sighting { Sighting }

// Whether none of the turtles that are left without this sighting is flagged.
pub spec fn clears(turtle: History, at: Int) -> Bool {
  opaque
  0 <= at < turtle.sightings.size and is_clear(turtle.sightings.without(at))
}

// Those of `chain` whose removal leaves no flag at all. Each of them resolves `conflict`, and
// they're in order from its earlier end. As the cut moves along the chain, the turtle at that end
// only grows and the other only shrinks, so two binary searches save trying each cut.
pub fn keep_clearing(turtle: History, conflict: Conflict, chain: [Size]) -> List<Size> {
  proved require are_cuts_of(turtle, chain, conflict)
  claim every at: Size { result.has(at) == (chain.has(at) and clears(turtle, at)) }

  start = first_change(turtle, chain, conflict.later, begins_flagged: true)
  end = first_change(turtle, chain, conflict.earlier, begins_flagged: false)
  proof only_between_can_clear(turtle, chain, conflict, start, end)
  if start >= end { return [] }

  // A cut can leave a third turtle. If the next cut or the last one passed too, that turtle was
  // checked as part of one of theirs.
  if end - start == 1 and leaves_any_flagged(turtle, chain[start]) { return [] }
  copy chain[start..end]
}

pub spec fn are_cuts_of(turtle: History, chain: [Size], conflict: Conflict) -> Bool {
  conflict.earlier < conflict.later < turtle.sightings.size
    and (every at in chain {
      at < turtle.sightings.size and not stay_joined(turtle, at, conflict.earlier, conflict.later)
    })
    and every j in 0..chain.size {
      every i in 0..j {
        chain[i] != chain[j] and not stay_joined(turtle, chain[j], chain[i], conflict.later)
      }
    }
}

// Where along the chain the turtle that's left at `end` gains or loses its flag. The prover can't
// follow `partition_point` with a test that may panic.
fn first_change(turtle: History, chain: [Size], end: Size, begins_flagged: Bool) -> Size {
  claim result <= chain.size
  claim result == 0 or keeps_conflict(turtle, chain[result - 1], end) == begins_flagged
  claim result == chain.size or keeps_conflict(turtle, chain[result], end) != begins_flagged

  var low: Size = 0, high = chain.size
  while low < high {
    middle = (low + high) / 2
    if leaves_flagged(turtle, chain[middle], end) == begins_flagged {
      low = middle + 1
    } else {
      high = middle
    }
  }

  low
}

// Whether the sighting at `end` is in a flagged turtle, without the one at `removed`.
fn leaves_flagged(turtle: History, removed: Size, end: Size) -> Bool {
  require removed < turtle.sightings.size, end < turtle.sightings.size
  claim result == keeps_conflict(turtle, removed, end)

  if removed == end { return false }
  turtles = turtles_without(turtle, removed)
  left = turtles.first_where(it => it.sightings.has(turtle.sightings[end]))
    else panic("each sighting is in a turtle")
  proof flag_is_kept_conflict(turtle, removed, end, turtles, left)
  conflicts.is_flagged(left)
}

fn leaves_any_flagged(turtle: History, removed: Size) -> Bool {
  require removed < turtle.sightings.size
  claim result == not clears(turtle, removed)

  turtles = turtles_without(turtle, removed)
  proof conflicts.clear_is_unflagged(turtle.sightings.without(removed), turtles)
  turtles.any(left => conflicts.is_flagged(left))
}

pub fn turtles_without(turtle: History, removed: Size) -> List<History> {
  require removed < turtle.sightings.size
  claim are_turtles_of(result, turtle.sightings.without(removed))

  var rest = copy turtle.sightings
  _ = rest.remove(removed)
  history.assemble(rest)
}
