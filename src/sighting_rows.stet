// A sighting as the database keeps it, and as a reply shows it.
import json { Json }
import sql { Row }
import time { Date }
import ./sighting { Flipper, Reading, ShellLength, Tag }

pub data SightingRow is Row {
  id: Int,
  beach_id: Int,
  nested_on: Date,
  shell_cm: ShellLength?,
  tags: List<Tag>,
  flippers: List<Flipper>,
  reported_by: Int,
  set_aside_by: Int?,
  set_aside_at: Moment?,
  set_aside_reason: Text?,
}

pub data SetAside is Json { by: Int, at: Moment, reason: Text }

fn SightingRow.set_aside(self) -> SetAside? {
  SetAside { by: try @set_aside_by, at: try @set_aside_at, reason: try @set_aside_reason }
}

pub data SightingView {
  id: Int,
  beach_id: Int,
  nested_on: Date,
  shell_cm: ShellLength?,
  tags: List<Reading>,
  reported_by: Int,
  set_aside: SetAside?,
}

pub SightingView is Json { writes_null = true }

pub fn SightingRow.view(self) -> SightingView {
  SightingView {
    id: @id,
    beach_id: @beach_id,
    nested_on: @nested_on,
    shell_cm: @shell_cm,
    tags: pair_up(@tags, @flippers),
    reported_by: @reported_by,
    set_aside: @set_aside(),
  }
}

// The table has a flipper for each tag, at the same position.
pub fn pair_up(tags: [Tag], flippers: [Flipper]) -> List<Reading> {
  require tags.size == flippers.size

  List.filled_by(tags.size, at => Reading { tag: tags[at], flipper: flippers[at] })
}
