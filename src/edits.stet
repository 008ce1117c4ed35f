// The small edits to a sighting that undo the commonest slips in a logbook.
import ./sighting { Flipper, Reading, Sighting, Tag }

pub type Edit = sides | tag(from: Tag, to: Tag) | length

pub fn Edit.kind(self) -> Text {
  match self {
    :sides => "sides"
    :tag(_, _) => "tag"
    :length => "length"
  }
}

// Whether this is one of the edits that README.md describes.
pub spec fn is_offered(change: Edit, seen: Sighting, worn: [Reading]) -> Bool {
  match change {
    :sides => true
    :tag(from, to) => is_recoding(from, to, seen, worn)
    :length => seen.shell_cm is not none
  }
}

spec fn is_recoding(from: Tag, to: Tag, seen: Sighting, worn: [Reading]) -> Bool {
  is_one_apart(from, to)
    and (every mine in seen.tags { mine.tag != to })
    and any mine in seen.tags {
      any theirs in worn {
        mine.tag == from and theirs.tag == to and mine.flipper == theirs.flipper
      }
    }
}

spec fn is_one_apart(a: Str, b: Str) -> Bool {
  opaque
  a.size == b.size and range_list(0, a.size).count(at => a[at] != b[at]) == 1
}

// Whether `corrected` is `seen` with this edit and no other.
pub spec fn makes(change: Edit, seen: Sighting, corrected: Sighting) -> Bool {
  corrected.id == seen.id
    and corrected.beach_id == seen.beach_id
    and corrected.site == seen.site
    and corrected.nested_on == seen.nested_on
    and (if change is :length {
      corrected.shell_cm is none
    } else {
      corrected.shell_cm == seen.shell_cm
    })
    and corrected.tags.size == seen.tags.size
    and every at in 0..seen.tags.size { rereads(change, seen.tags[at], corrected.tags[at]) }
}

spec fn rereads(change: Edit, was: Reading, now: Reading) -> Bool {
  match change {
    :sides => now.tag == was.tag
      and now.flipper != was.flipper
      and (now.flipper is :front_left | :front_right) == (was.flipper is :front_left | :front_right)
    :tag(from, to) => now.flipper == was.flipper
      and (if was.tag == from { now.tag == to } else { now.tag == was.tag })
    :length => now == was
  }
}

// The edits to try, in the worklist's order. `worn` has the readings in the sighting's history.
pub fn edits_of(seen: Sighting, worn: [Reading]) -> List<Edit> {
  claim every change: Edit { result.has(change) == is_offered(change, seen, worn) }

  var edits: List<Edit> = [:sides]
  edits.append(recodings(seen, worn).map(((from, to)) => Edit.tag(from, to)))
  if seen.shell_cm is not none { edits.push(:length) }
  edits
}

fn recodings(seen: Sighting, worn: [Reading]) -> List<(Tag, Tag)> {
  claim every (from, to) in result { is_recoding(from, to, seen, worn) }
  claim every mine in seen.tags {
    every theirs in worn { lists(result, seen, mine, theirs) }
  }

  var found = List<(Tag, Tag)>()
  for place, mine in seen.tags {
    for theirs in worn {
      invariant every (from, to) in found { is_recoding(from, to, seen, worn) }
      invariant every earlier in seen.tags[..place] {
        every other in worn { lists(found, seen, earlier, other) }
      }

      if theirs.flipper == mine.flipper
          and differ_by_one(mine.tag, theirs.tag)
          and not seen.has_tag(theirs.tag) {
        found.push((mine.tag, theirs.tag))
      }
    }
  }

  found.sort()
  found
}

spec fn lists(found: [(Tag, Tag)], seen: Sighting, mine: Reading, theirs: Reading) -> Bool {
  mine.flipper != theirs.flipper
    or not is_one_apart(mine.tag, theirs.tag)
    or (any own in seen.tags { own.tag == theirs.tag })
    or found.has((mine.tag, theirs.tag))
}

fn differ_by_one(a: Str, b: Str) -> Bool {
  claim result == is_one_apart(a, b)

  if a.size != b.size { return false }
  var differences = 0
  for at in 0..a.size {
    if a[at] != b[at] { differences += 1 }
  }

  differences == 1
}

pub fn Edit.applied_to(self, seen: Sighting) -> Sighting {
  claim makes(self, seen, result)

  Sighting {
    ..seen,
    shell_cm: if self is :length { none } else { seen.shell_cm },
    tags: seen.tags.map(reading => match self {
      :sides => Reading { ..reading, flipper: opposite(reading.flipper) }
      :tag(from, to) if reading.tag == from => Reading { ..reading, tag: to }
      else => copy reading
    }),
  }
}

table opposite(flipper: Flipper) -> Flipper {
  :front_left  => :front_right
  :front_right => :front_left
  :rear_left   => :rear_right
  :rear_right  => :rear_left
}
