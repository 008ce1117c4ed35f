// A plain model of the whole server. Each change is made in both, and the server's replies are
// compared with the plain models in src/samples.tests.
import json
import server/scenarios { Reply, TestClient }
import ../../samples { Beach }
import ../../sighting { Sighting }
import ../../site { Site }
import ./replies {
  ShownConflict, ShownId, ShownSuspect, copies_in, has_moved, is_already_reported, listed_ids,
  names, proposals_in, sighting_ids, worklist_page,
}
import ./requests { add_account, admin, correct, move_sightings, report_of, restore, set_aside }

// What the server has been told. A beach's id is its position in `sites`, plus 1.
pub data Logbook {
  patrol: TestClient,  // The volunteer who sends the reports.
  sites: List<Site>,
  reports: List<Sighting> = [],  // In their present wordings.
  earlier: List<Sighting> = [],  // What each correction replaced, oldest first.
  aside: Set<Int> = Set(),
}

pub fn Logbook.begin() -> Logbook {
  for beach in Beach.all {
    expect admin().post("/beaches", beach_body(beach, beach)).status() == 201
  }

  Logbook {
    patrol: add_account("ana", :volunteer),
    sites: Beach.all.map(beach => samples.site_of(beach)),
  }
}

pub fn beach_body(named: Beach, at: Beach) -> Text {
  site = samples.site_of(at)
  json.object()
    .put("name", named.name)
    .put("coast", site.coast)
    .put("latitude", site.latitude)
    .put("longitude", site.longitude)
    .finish()
}

// ## Changes

// A sample's beach ids begin at 0, and the server's at 1.
pub fn as_sent(sample: Sighting) -> Sighting {
  Sighting { ..sample, beach_id: sample.beach_id + 1 }
}

fn in_order(one: Sighting) -> Sighting {
  Sighting { ..one, tags: one.tags.sorted_by(it => it.tag[..]) }
}

pub fn Logbook.report(edit self, sample: Sighting) { @send(as_sent(sample)) }

pub fn Logbook.send(edit self, sent: Sighting) {
  reply = @patrol.post("/sightings", report_of(sent))
  owner = @owner_of(sent)
  expect reply.status() == if owner is none { 201 } else { 200 }
  if owner is some(id) {
    expect reply.int_at("id") == id
  } else {
    @reports.push(Sighting { ..in_order(sent), id: reply.int_at("id") })
  }
}

pub fn Logbook.set_aside(edit self, id: Int) {
  expect set_aside(admin(), id).status() == 200
  @aside.add(id)
}

pub fn Logbook.restore(edit self, id: Int) {
  expect restore(admin(), id).status() == 200
  _ = @aside.swap_remove(id)
}

pub fn Logbook.correct(edit self, id: Int, sent: Sighting) {
  reply = correct(admin(), id, report_of(sent))
  is_free = (@owner_of(sent) else id) == id
  expect if is_free { reply.status() == 200 } else { is_already_reported(reply) }

  corrected = Sighting { ..in_order(sent), id }
  for edit one in @reports {
    if is_free and one.id == id and one != corrected { @earlier.push(replace(edit one, corrected)) }
  }
}

// Returns the copies that it was refused for, as `copies_in` does.
pub fn Logbook.move_sightings(edit self, from: Int, to: Int) -> List<(Int, Int, Bool)> {
  reply = move_sightings(admin(), from, to)
  if from == to {
    expect reply.status() == 400
    return []
  }

  var moving = List<Sighting>(), copies = List<(Int, Int, Bool)>(), left_behind = 0
  for one in @reports.filter(it => it.beach_id == from) {
    owner = @owner_of(Sighting { ..one, beach_id: to }) else one.id
    if owner == one.id {
      moving.push(one)
    } else if @aside.has(one.id) {
      left_behind += 1
    } else {
      copies.push((one.id, owner, @aside.has(owner)))
    }
  }

  if not copies.is_empty() {
    expect copies_in(reply) == copies
    return copies
  }

  expect has_moved(reply, moving.size, left_behind)
  @earlier.extend(moving)
  for edit one in @reports {
    if moving.has(one) { one.beach_id = to }
  }

  []
}

// ## What it holds

pub fn Logbook.accepted(self) -> List<Sighting> {
  @reports
    .filter(one => not @aside.has(one.id))
    .map(one => Sighting { ..one, site: @sites[one.beach_id - 1] })
}

// From its first to its present one.
pub fn Logbook.wordings_of(self, id: Int) -> List<Sighting> {
  (@earlier + @reports).filter(one => one.id == id)
}

fn Logbook.owner_of(self, sent: Sighting) -> Int? {
  @reports.first_where(one => {
    [@wordings_of(one.id)[0], one].any(it => report_of(it) == report_of(in_order(sent)))
  })?.id
}

pub fn Logbook.flagged(self) -> List<samples.ModelFemale> {
  samples.model_females(@accepted()).filter(her => her.is_flagged)
}

pub fn Logbook.due_proposals(self, hers: [Sighting]) -> List<samples.ModelProposal> {
  samples.model_proposals(@accepted(), hers)
    .filter(tried => (@owner_of(tried.corrected) else tried.corrected.id) == tried.corrected.id)
}

pub fn tags_in(sightings: [Sighting]) -> List<Text> {
  Set.of(sightings.flat_map(one => one.tags.map(reading => "{reading.tag}"))).keys().sorted()
}

// ## Comparing the server with it

pub fn Logbook.expect_sightings(self) {
  listed = admin().get("/sightings")
  expect listed.int_at("items.size") == @reports.size
  for at, one in @reports {
    was = @earlier.filter(it => it.id == one.id)
    expect listed.int_at("items.{at}.corrections.size") == was.size
    for number, before in was {
      expect listed.json_at("items.{at}.corrections.{number}.was") == report_of(before)
    }
  }

  for tag in ["T0", "T1"] {
    expect listed_ids("tag={tag}") == @reports.filter(one => one.has_tag(tag)).map(one => one.id)
  }
}

// Each tag finds its turtle, unless no accepted sighting has it now. One turtle is found by SQL,
// and the list by the code, so this checks that they agree.
pub fn Logbook.expect_each_tag(self) {
  (females, listed) = (samples.model_females(@accepted()), names(admin().get("/turtles")))
  for tag in tags_in(@earlier + @reports) + ["UNWORN"] {
    turtle = admin().get("/turtles/{tag}")
    her = females.first_where(it => tags_in(it.sightings).has(tag)) else {
      expect turtle.status() == 404
      continue
    }

    expect sighting_ids(turtle).sorted() == her.sightings.map(one => one.id).sorted()
    expect turtle.json_at("is_flagged") == "{her.is_flagged}"
    expect listed.filter(name => tags_in(her.sightings).has(name)) == [turtle.text_at("name")]
  }
}

pub fn Logbook.expect_worklist(self) {
  listed = worklist_page()
  expect names(listed) == names(admin().get("/turtles?is_flagged=true"))
  for her in @flagged() {
    at = names(listed).find_where(name => tags_in(her.sightings).has(name))
      else panic("she isn't listed")
    expect listed.int_at("items.{at}.sighting_count") == her.sightings.size
    expect proposals_in(listed, at) == @due_proposals(her.sightings)
      .map(it => (it.corrected.id, copy it.kind, report_of(in_order(it.corrected))))
  }
}

pub fn expect_histories(accepted: [Sighting]) {
  females = samples.model_females(accepted)
  listed = admin().get("/turtles")
  expect names(listed).size == females.size
  for her in females {
    by_date = her.sightings.sorted_by(one => (one.nested_on, one.id))
    (first, last) = (by_date[0], by_date[by_date.size - 1])
    name = tags_in(by_date.filter(one => one.nested_on == first.nested_on))[0]
    at = names(listed).find(name) else panic("she isn't listed")
    expect listed.json_at("items.{at}")
      == json.object()
        .put("name", name)
        .put("is_flagged", her.is_flagged)
        .put("sighting_count", by_date.size)
        .put("first_seen", first.nested_on)
        .put("last_seen", last.nested_on)
        .finish()

    // Asking by her newest tag makes the database follow the chain back.
    turtle = admin().get("/turtles/{last.tags[0].tag}")
    expect turtle.text_at("name") == name and turtle.json_at("is_flagged") == "{her.is_flagged}"
    expect turtle.json_at("tags") == json.encode(tags_in(by_date))
    expect sighting_ids(turtle) == by_date.map(one => one.id)
    expect_diagnosis(admin().get("/turtles/{name}/conflicts"), by_date)
  }
}

// This removes each sighting in turn, to see which conflicts go.
fn expect_diagnosis(reply: Reply, by_date: [Sighting]) {
  ids = by_date.map(one => one.id)
  left = Map.of(ids, id => (id, samples.model_conflicts(by_date.filter(one => one.id != id))))
  var conflicts = List<ShownConflict>()
  for at, later in by_date {
    for earlier in by_date[..at] {
      reasons = samples.model_reasons(earlier, later)
      pair = (min(earlier.id, later.id), max(earlier.id, later.id))
      resolved_by = ids.filter(id => not left[id].has(pair)).sorted()
      if not reasons.is_empty() {
        conflicts.push(ShownConflict { sightings: [earlier.id, later.id], reasons, resolved_by })
      }
    }
  }

  shown = json.decode<List<ShownConflict>>(reply.json_at("conflicts"))
  expect shown.map(it => ShownConflict {
    ..it,
    reasons: it.reasons.sorted(),
    resolved_by: it.resolved_by.sorted(),
  }) == conflicts

  expect reply.json_at("has_more_conflicts") == "false"

  suspects = ids.map(id => ShownSuspect {
    sighting: ShownId { id },
    resolves: conflicts.count(it => it.resolved_by.has(id)),
    is_link: conflicts.any(it => it.resolved_by.has(id) and not it.sightings.has(id)),
    clears_history: left[id].is_empty(),
  })

  expect json.decode<List<ShownSuspect>>(reply.json_at("suspects"))
    == suspects
      .filter(it => it.resolves > 0)
      .sorted_by(it => (not it.clears_history, -it.resolves, not it.is_link))
}

pub fn expect_statistics(accepted: [Sighting]) {
  for beach_id in [none, some(Int(Beach.tortuguero) + 1), some(Int(Beach.jalova) + 1)] {
    query = if beach_id is some(id) { "beach_id={id}" } else { "" }
    expect admin().get("/statistics/returns?{query}").body
      == json.encode(samples.model_returns(accepted, beach_id))
    expect admin().get("/statistics/females?first_month=7&{query}").json_at("seasons")
      == json.encode(samples.model_seasons(accepted, beach_id, 7))
  }
}
