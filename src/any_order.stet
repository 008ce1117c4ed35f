// Proofs that the replies depend on which reports are accepted, and on nothing else. Their order
// and their ids make no difference, so nor does setting one aside and restoring it.
part proofs/any_order

import ./conflicts { is_possible }
import ./history { History, are_joined, are_turtles_of, is_cut_off }
import ./linking { share_a_tag }
import ./sighting { Sighting }

// Ids are given out as reports arrive, so they're left out.
pub spec fn is_same_report(a: Sighting, b: Sighting) -> Bool {
  a.beach_id == b.beach_id
    and a.site == b.site
    and a.nested_on == b.nested_on
    and a.shell_cm == b.shell_cm
    and a.tags == b.tags
}

pub spec fn has_report(sightings: [Sighting], wanted: Sighting) -> Bool {
  any seen in sightings { is_same_report(seen, wanted) }
}

pub spec fn have_same_reports(first: [Sighting], second: [Sighting]) -> Bool {
  (every seen in first { has_report(second, seen) })
    and (every seen in second { has_report(first, seen) })
}

// Whichever way the reports came, each is in a turtle that has the same others and the same flag.
pub proof fn turtles_are_the_same(
  first: List<Sighting>,
  second: List<Sighting>,
  a: History,
  b: History,
) {
  require first.size <= Size.max_items(), second.size <= Size.max_items()
  require have_same_reports(first, second)
  claim if history.assemble(first).has(a)
      and history.assemble(second).has(b)
      and any seen in a.sightings { has_report(b.sightings, seen) } {
    have_same_reports(a.sightings, b.sightings) and is_possible(a) == is_possible(b)
  }

  turtles_match(first, second, history.assemble(first), history.assemble(second))
  flags_match(a, b)
}
