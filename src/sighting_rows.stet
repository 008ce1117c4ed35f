// A sighting as the database keeps it, and as a reply shows it.
import json { Json }
import sql { Row }
import time { Date }
import ./access { Member }
import ./report { Report }
import ./sighting { Flipper, Reading, ShellLength, Tag }

// What a report says of a sighting, in the form of the database's type `wording`.
pub data Wording is Json, Row {
  beach_id: Int,
  nested_on: Date,
  shell_cm: ShellLength?,
  tags: List<Tag>,
  flippers: List<Flipper>,
}

pub fn Wording.of(report: Report) -> Wording {
  readings = report.readings()
  Wording {
    beach_id: report.beach_id,
    nested_on: report.nested_on,
    shell_cm: report.shell_cm,
    tags: readings.map(reading => copy reading.tag),
    flippers: readings.map(reading => reading.flipper),
  }
}

// For a statement to put in `row(…)::wording`. The library doesn't let a fragment name that type.
pub fn Wording.as_values(self) -> sql.Fragment<Wording> {
  "{@beach_id}, {@nested_on}, {@shell_cm}, {@tags}::text[], {@flippers}::text[]"
}

// A sighting's row has a column for each part of its present wording. This sets them all.
pub fn Wording.as_columns(self) -> sql.Assign<access.Sightings, sql.Everyone> {
  """
    beach_id = {@beach_id}, nested_on = {@nested_on}, shell_cm = {@shell_cm},
      tags = {@tags}::text[], flippers = {@flippers}::text[]
    """
}

// The rest of a stored sighting's wording, for a statement to put after a beach in `row(…)`.
pub const columns_after_beach: Sql =
  "sighting.nested_on, sighting.shell_cm, sighting.tags, sighting.flippers"

// A wording in a report's form.
pub data WordingView { beach_id: Int, nested_on: Date, shell_cm: ShellLength?, tags: List<Reading> }
pub WordingView is Json { writes_null = true }

pub fn Wording.view(self) -> WordingView {
  WordingView {
    beach_id: @beach_id,
    nested_on: @nested_on,
    shell_cm: @shell_cm,
    tags: pair_up(@tags, @flippers),
  }
}

pub data Correction is Json { by: Int, at: Moment, reason: Text, was: Wording }
pub data CorrectionView is Json { by: Int, at: Moment, reason: Text, was: WordingView }

fn Correction.view(self) -> CorrectionView {
  CorrectionView { by: @by, at: @at, reason: @reason, was: @was.view() }
}

pub data SightingRow is Row {
  id: Int,
  wording: Wording,
  reported_by: Int,
  set_aside_by: Int?,
  set_aside_at: Moment?,
  set_aside_reason: Text?,
  corrections: json.AsText<List<Correction>>,
}

// Each sighting with its corrections, oldest first, so that one statement reads them together.
pub fn with_corrections(caller: Member) -> sql.Rows<SightingRow> {
  """
    select *, (
      select coalesce(json_agg(
        json_build_object('by', corrected_by, 'at', corrected_at, 'reason', reason, 'was', was)
        order by correction.id), '[]')
      from {access.corrections(caller)} where sighting_id = sighting.id) as corrections
    from {access.sightings(caller)}
    """
}

pub data SetAside is Json { by: Int, at: Moment, reason: Text }

fn SightingRow.set_aside(self) -> SetAside? {
  SetAside { by: try @set_aside_by, at: try @set_aside_at, reason: try @set_aside_reason }
}

pub data SightingView {
  id: Int,
  beach_id: Int,
  nested_on: Date,
  shell_cm: ShellLength?,
  tags: List<Reading>,
  reported_by: Int,
  set_aside: SetAside?,
  corrections: List<CorrectionView>,
}

pub SightingView is Json { writes_null = true }

pub fn SightingRow.view(self) -> SightingView {
  SightingView {
    id: @id,
    beach_id: @wording.beach_id,
    nested_on: @wording.nested_on,
    shell_cm: @wording.shell_cm,
    tags: pair_up(@wording.tags, @wording.flippers),
    reported_by: @reported_by,
    set_aside: @set_aside(),
    corrections: @corrections.value.map(correction => correction.view()),
  }
}

// The table has a flipper for each tag, at the same position.
pub fn pair_up(tags: [Tag], flippers: [Flipper]) -> List<Reading> {
  require tags.size == flippers.size

  List.filled_by(tags.size, at => Reading { tag: tags[at], flipper: flippers[at] })
}
