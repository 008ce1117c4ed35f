// Flags, conflicts and suspects.
import json
import random
import sql
import server/scenarios { Reply, TestClient }
import ../main { with_old_database }
import ../samples
import ../sighting { ShellLength, Sighting }
import ./helpers/replies { ShownConflict, ShownSuspect, is_bad_field, is_flagged }
import ./helpers/requests {
  admin, correct, report_all, report_body, report_of, restore, send_batch, send_report, set_aside,
  tortuguero,
}
import ./helpers/surveys { report_misreading, with_beaches }

with main

test "a history on distant beaches at once is flagged until the misreading is set aside" {
  with_beaches(ana => {
    report_misreading(ana)
    expect is_flagged("A1")
    _ = set_aside(admin(), 4)
    expect not is_flagged("A1") and not is_flagged("B1")
  })
}

test "correcting a beach's position corrects the flags" {
  with_beaches(ana => {
    report_misreading(ana)
    expect admin().put("/beaches/2", tortuguero.replace("Tortuguero", "Next door")).status() == 200
    expect not is_flagged("A1")
  })
}

test "a biologist is shown each conflict, and the misreading first among the suspects" {
  with_beaches(ana => {
    report_misreading(ana)
    found = admin().get("/turtles/B1/conflicts")
    expect found.text_at("turtle") == "A1" and found.json_at("has_more_conflicts") == "false"
    expect found.json_at("conflicts")
      == `[{"sightings":[1,2],"reasons":["distant_beaches"],"resolved_by":[1,4,2]}]`
    expect [0, 1, 2].map(at => found.int_at("suspects.{at}.sighting.id")) == [4, 1, 2]
    expect found.json_at("suspects.0.is_link") == "true"
    expect found.json_at("suspects.0.clears_history") == "true"
    expect found.int_at("suspects.0.resolves") == 1

    _ = set_aside(admin(), 4)
    expect admin().get("/turtles/B1/conflicts").body
      == `{"turtle":"B1","suspects":[],"conflicts":[],"has_more_conflicts":false}`
    expect admin().get("/turtles/Q1/conflicts").status() == 404
  })
}

test "a mistyped century is flagged, and isn't a return" {
  with_beaches(ana => {
    for on in ["2020-07-01", "2023-07-01", "1926-07-01"] {
      expect send_report(ana, "L1", on, beach_id: 2).status() == 201
    }

    expect is_flagged("L1")
    found = admin().get("/turtles/L1/conflicts")
    expect json.decode<List<ShownConflict>>(found.json_at("conflicts")) == [
      ShownConflict { sightings: [3, 1], reasons: ["life_span"], resolved_by: [3, 1] },
      ShownConflict { sightings: [3, 2], reasons: ["life_span"], resolved_by: [3, 2] },
    ]

    suspects = json.decode<List<ShownSuspect>>(found.json_at("suspects"))
    expect suspects.map(it => (it.sighting.id, it.resolves, it.clears_history))
      == [(3, 2, true), (1, 1, false), (2, 1, false)]
    expect admin().get("/statistics/returns").body
      == `{"returns":0,"mean_years":null,"intervals":[],"flagged_left_out":1}`

    _ = set_aside(admin(), 3)
    expect not is_flagged("L1")
    expect admin().get("/statistics/returns").json_at("intervals") == `[{"years":3,"returns":1}]`
  })
}

test "a life can span 25,550 days, and no more" {
  with_beaches(ana => {
    for on in ["1950-07-01", "2020-06-13"] { _ = send_report(ana, "M1", on, beach_id: 2) }
    for on in ["1950-07-01", "2020-06-14"] { _ = send_report(ana, "N1", on, beach_id: 2) }
    expect not is_flagged("M1") and is_flagged("N1")
    expect admin().get("/statistics/returns").json_at("intervals") == `[{"years":70,"returns":1}]`
  })
}

test "a life is too long even if each gap is short, and an old database's sightings count" {
  rows: Sql = """
    insert into beach (name, coast, latitude, longitude) values ('Gandoca', 'caribbean', 9.59, -82.6);
    insert into sighting (beach_id, nested_on, tags, flippers, reported_by) values
      (1, '1950-07-01', array['P1'], array['front_left'], 1),
      (1, '1985-07-01', array['P1', 'P2'], array['front_left', 'front_left'], 1),
      (1, '2021-07-01', array['P2'], array['front_left'], 1)
    """
  with_old_database(:before_token_issuers, [rows], () => {
    found = admin().get("/turtles/P1/conflicts")
    expect found.json_at("conflicts")
      == `[{"sightings":[1,3],"reasons":["life_span"],"resolved_by":[1,2,3]}]`
    suspects = json.decode<List<ShownSuspect>>(found.json_at("suspects"))
    expect suspects.map(it => (it.sighting.id, it.is_link, it.clears_history))
      == [(2, true, true), (1, false, true), (3, false, true)]
  })
}

// ## Pages of conflicts

fn pages_of_conflicts(tag: Str) -> List<Reply> {
  var pages: List<Reply> = [admin().get("/turtles/{tag}/conflicts")]
  while json.parse(pages[pages.size - 1].body).at("next").opt_text() is some(next) {
    pages.push(admin().get("/turtles/{tag}/conflicts?after={next}"))
  }

  pages
}

fn pairs_in(page: Reply) -> List<(Int, Int)> {
  json.decode<List<ShownConflict>>(page.json_at("conflicts"))
    .map(it => (it.sightings[0], it.sightings[1]))
}

fn page_after(page: Reply, limit: Int) -> Reply {
  admin().get("/turtles/A1/conflicts?limit={limit}&after={page.text_at("next")}")
}

fn says_start_again(reply: Reply) -> Bool {
  is_bad_field(reply, "after") and reply.contains("start again")
}

// Two females with 25 nestings each make 625 conflicts. Two misreadings join them, so no single
// sighting parts them. Years later, sighting 54 is all that joins a third.
test "a misreading is offered even if 500 other conflicts come before its own" {
  with_beaches(ana => {
    small = List.filled_by(25, at => report_body("A1", "{1970 + at}-07-01", shell_cm: "90"))
    large = List.filled_by(25, at => report_body("B1", "{1970 + at}-07-01", shell_cm: "200"))
    expect send_batch(admin(), small + large).status() == 200
    for on in ["2000-07-01", "2001-07-01"] { _ = send_report(ana, "A1 B1", on) }
    _ = send_report(ana, "C1", "2010-07-01", shell_cm: "70")
    expect send_report(ana, "A1 C1", "2012-07-01").int_at("id") == 54

    suspects = pages_of_conflicts("C1")
      .flat_map(page => json.decode<List<ShownSuspect>>(page.json_at("suspects")))
    expect suspects.filter(it => it.is_link).map(it => it.sighting.id) == [54]
  })
}

test "the next page of conflicts keeps its place as the history changes, or is refused" {
  with_beaches(ana => {
    for shell_cm in ["80", "100", "120"] { _ = send_report(ana, "A1", shell_cm: shell_cm) }
    first = admin().get("/turtles/A1/conflicts?limit=2")
    next = first.text_at("next")
    expect first.json_at("conflicts.1.sightings") == "[1,3]" and next == "2000-07-01.1_2000-07-01.3"

    _ = send_report(ana, "A1", "1990-07-01")
    second = admin().get("/turtles/A1/conflicts?after={next}")
    expect second.int_at("conflicts.size") == 1
      and second.json_at("conflicts.0.sightings") == "[2,3]"
    expect second.json_at("has_more_conflicts") == "false" and not second.body.contains("next")
    expect second.json_at("suspects.0.clears_history") == "false"

    _ = set_aside(admin(), 1)
    for after in [next, "2-3", "2", "2-", "a-b", "2000-07-01.2", "2000-07-01.2_", "a.b_c.d"] {
      expect says_start_again(admin().get("/turtles/A1/conflicts?after={after}"))
    }

    for query in ["limit=0", "limit=501"] {
      expect admin().get("/turtles/A1/conflicts?{query}").status() == 400
    }
  })
}

// Her conflicts are sightings 1 and 2, 3 and 4, and 5 and 6.
fn report_three_conflicts(client: TestClient) {
  for on in ["2001-07-01", "2004-07-01", "2007-07-01"] {
    report_all(client, [report_body("A1", on, 1), report_body("A1", on, 2)])
  }
}

test "correcting the last conflict to a later year doesn't hide her others" {
  with_beaches(ana => {
    report_three_conflicts(ana)
    first = admin().get("/turtles/A1/conflicts?limit=1")
    expect pairs_in(first) == [(1, 2)]

    _ = correct(admin(), 2, report_body("A1", "2010-07-01", 2))
    expect says_start_again(page_after(first, 1))
    expect pairs_in(admin().get("/turtles/A1/conflicts")) == [(3, 4), (5, 6)]
  })
}

test "correcting the last conflict to an earlier year doesn't show another twice" {
  with_beaches(ana => {
    report_three_conflicts(ana)
    first = admin().get("/turtles/A1/conflicts?limit=2")
    expect pairs_in(first) == [(1, 2), (3, 4)]

    _ = correct(admin(), 6, report_body("A1", "2007-07-01", 2, shell_cm: "100"))
    expect pairs_in(page_after(first, 2)) == [(5, 6)]

    for id in [3, 4] {
      _ = correct(admin(), id, report_body("A1", "1998-07-01", id - 2))
    }

    expect says_start_again(page_after(first, 2))
  })
}

test "however many conflicts a history has, its pages show each of them once" (seed: Int) {
  set_time_limit(5m)
  var rng = random.new(seed)
  crowd = List.filled_by(
    30 + rng.below(25),
    at => samples.seen(
      at + 1,
      "NONE P{at}",
      "2000-07-0{1 + rng.below(5)}",
      shell_cm: ShellLength(60 + rng.below(80)),
    ),
  )

  by_date = crowd.sorted_by(one => one.nested_on)
  var expected = List<List<Int>>()
  for at, later in by_date {
    for earlier in by_date[..at] {
      if not samples.model_reasons(earlier, later).is_empty() {
        expected.push([earlier.id, later.id])
      }
    }
  }

  with_beaches(_ => {
    reports = crowd.map(one => report_of(Sighting { ..one, beach_id: 1 }))
    expect send_batch(admin(), reports).status() == 200
    shown = pages_of_conflicts("NONE")
      .flat_map(page => json.decode<List<ShownConflict>>(page.json_at("conflicts")))
    expect shown.size == expected.size
    expect shown.map(it => copy it.sightings) == expected
  })
}

// There are few nights, so that many sightings share one.
fn random_nesting(edit rng: random.Rng, tags: Str = "A1") -> Text {
  on = "{2001 + rng.below(4)}-07-01"
  report_body(tags, on, 1 + rng.below(2), shell_cm: "{90 + rng.below(12)}")
}

// Says whether this sighting was changed. It may report another instead.
fn change_at_random(edit rng: random.Rng, id: Int) -> Bool {
  kind = if id == 1 { 0 } else { rng.below(8) }
  reply = match kind {
    0 => admin().post("/sightings", random_nesting(edit rng))
    1 => restore(admin(), 2 + rng.below(5))
    2 => set_aside(admin(), id)
    3 => correct(admin(), id, random_nesting(edit rng, "B1"))
    else => correct(admin(), id, random_nesting(edit rng))
  }

  kind >= 2 and reply.status() == 200
}

test "whatever changes between pages, each conflict that lasts is shown once" (seed: Int) {
  set_time_limit(5m)
  var rng = random.new(seed)
  with_beaches(ana => {
    // Sighting 1 is never changed, so that the tag always finds her.
    report_all(ana, List.filled_by(6, at => report_body("A1", "{2001 + at / 2}-07-01", 1 + at % 2)))
    for _ in 0..3 {
      var lasting = pairs_in(admin().get("/turtles/A1/conflicts"))
      limit = 1 + rng.below(3)
      var page = admin().get("/turtles/A1/conflicts?limit={limit}"), shown = pairs_in(page)
      while page.status() == 200 and page.json_at("has_more_conflicts") == "true" {
        (earlier, later) = shown[shown.size - 1]
        id = [earlier, later, 2 + rng.below(5), 2 + rng.below(5)][rng.below(4)]
        is_changed = change_at_random(edit rng, id)
        if is_changed { lasting.retain(pair => pair.0 != id and pair.1 != id) }

        page = page_after(page, limit)
        if page.status() == 200 {
          shown.extend(pairs_in(page))
        } else {
          expect says_start_again(page) and is_changed and (id == earlier or id == later)
        }
      }

      if page.status() == 200 { expect shown.filter(pair => lasting.has(pair)) == lasting }
    }
  })
}
