// The small edits to a sighting that undo the commonest slips in a logbook.
import ./sighting { Flipper, Reading, Sighting, Tag }

pub type Edit = sides | tag(from: Tag, to: Tag) | length

pub fn Edit.kind(self) -> Text {
  match self {
    :sides => "sides"
    :tag(_, _) => "tag"
    :length => "length"
  }
}

// The edits to try, in the worklist's order. `worn` has the readings in the sighting's history.
pub fn edits_of(seen: Sighting, worn: [Reading]) -> List<Edit> {
  var recodings = List<(Tag, Tag)>()
  for mine in seen.tags {
    for theirs in worn {
      if theirs.flipper == mine.flipper
          and differ_by_one(mine.tag, theirs.tag)
          and not seen.has_tag(theirs.tag) {
        recodings.push((mine.tag, theirs.tag))
      }
    }
  }

  recodings.sort()
  var edits: List<Edit> = [:sides]
  for (from, to) in recodings { edits.push(:tag(from, to)) }
  if seen.shell_cm is not none { edits.push(:length) }
  edits
}

fn differ_by_one(a: Str, b: Str) -> Bool {
  if a.size != b.size { return false }
  var differences = 0
  for at in 0..a.size {
    if a[at] != b[at] { differences += 1 }
  }

  differences == 1
}

pub fn Edit.applied_to(self, seen: Sighting) -> Sighting {
  Sighting {
    ..seen,
    shell_cm: if self is :length { none } else { seen.shell_cm },
    tags: seen.tags.map(reading => match self {
      :sides => Reading { ..reading, flipper: opposite(reading.flipper) }
      :tag(from, to) if reading.tag == from => Reading { ..reading, tag: to }
      else => copy reading
    }),
  }
}

table opposite(flipper: Flipper) -> Flipper {
  :front_left  => :front_right
  :front_right => :front_left
  :rear_left   => :rear_right
  :rear_right  => :rear_left
}
