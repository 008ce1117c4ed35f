// The route that lists the flagged turtles, with the corrections that would clear each.
import json { Json }
import sql { Row }
import time { Date }
import server/db { Page }
import server/http
import server/verbs { Verbs }
import ./access { Biologist, Login }
import ./conflicts
import ./history { History }
import ./paging
import ./proposals { Proposal, proposals_for }
import ./query { WorklistQuery }
import ./report { Report }
import ./sighting { Tag }
import ./sighting_rows { Wording, WordingView }
import ./survey

pub fn add_routes(edit router: http.Router<Login>) {
  router.with(survey.whole_survey_limits, group => group.read("GET /worklist", show_worklist))
}

// A longer history is given no list of proposals.
const most_sightings = 200

data ProposalView is Json { sighting_id: Int, kind: Text, report: WordingView }
data EntryView { name: Tag, sighting_count: Int, proposals: List<ProposalView>? }
EntryView is Json { writes_null = true }

fn show_worklist(
  biologist: Biologist,
  request: http.Request,
  wanted: WorklistQuery,
) -> Page<EntryView> {
  sightings = survey.all_accepted(biologist)
  today = time.date(Clock.now())
  page = request.compute(() => page_of(history.assemble(sightings), wanted, today))
  owners = owners_of(biologist, request.compute(() => wordings_as_json(page.items)))
  request.compute(() => Page {
    items: page.items.map(entry => entry.view(owners)),
    next: page.next,
  })
}

// A draft is a proposal unless another sighting owns its wording, which only the database knows.
data Draft { sighting_id: Int, kind: Text, wording: Wording }
data Entry { name: Tag, sighting_count: Int, drafts: List<Draft>? }

// A name takes some work to find, so it's kept for sorting.
data Flagged { name: Tag, turtle: read History }

fn page_of(turtles: [History], wanted: WorklistQuery, today: Date) -> Page<Entry> {
  var flagged = List<Flagged>()
  for turtle in turtles {
    if conflicts.is_flagged(turtle) { flagged.push(Flagged { name: turtle.name(), turtle }) }
  }

  page = paging.by_name(flagged, wanted.after, wanted.limit, her => her.name)
  Page { items: page.items.map(her => Entry.of(her.turtle, today)), next: page.next }
}

fn Entry.of(turtle: History, today: Date) -> Entry {
  Entry {
    name: turtle.name(),
    sighting_count: turtle.sightings.size,
    drafts: if turtle.sightings.size > most_sightings {
      none
    } else {
      proposals_for(turtle).filter_map(proposal => Draft.of(proposal, today))
    },
  }
}

// This is none if the report itself would be refused.
fn Draft.of(proposal: Proposal, today: Date) -> Draft? {
  report = try Report.of(proposal.corrected)
  if report.refusal(today) is not none { return none }
  Draft {
    sighting_id: proposal.corrected.id,
    kind: proposal.change.kind(),
    wording: Wording.of(report),
  }
}

fn wordings_as_json(entries: [Entry]) -> Text {
  json.encode(entries.flat_map(entry => copy entry.drafts else []).map(draft => copy draft.wording))
}

data Ownership is Row { wording: json.AsText<Wording>, sighting_id: Int }

// The id of the sighting that owns each of these wordings, if any does.
fn owners_of(biologist: Biologist, wordings: Text) -> Map<Wording, Int> {
  var owners = Map<Wording, Int>()
  db.each_batch<Ownership>(
    """
      select to_json(wording) as wording, sighting_id
      from {access.wording_owners(biologist.member())}
      where wording in (select json_populate_recordset(null::wording, {wordings}::json))
      """,
    rows => for found in rows { owners[found.wording.value] = found.sighting_id },
  )
  owners
}

fn Entry.view(self, owners: Map<Wording, Int>) -> EntryView {
  EntryView {
    name: @name,
    sighting_count: @sighting_count,
    proposals: @drafts.map(drafts => drafts.filter_map(draft => draft.view(owners))),
  }
}

// A sighting can go back to its own first wording.
fn Draft.view(self, owners: Map<Wording, Int>) -> ProposalView? {
  if owners.get(@wording) is some(owner) and owner != @sighting_id { return none }
  ProposalView { sighting_id: @sighting_id, kind: @kind, report: @wording.view() }
}
