// These tests run the real server beside an empty database, on a simulated network and clock.
import json
import random
import sql
import time
import server/access_test { Customer }
import server/request_search
import server/scenarios { Reply, TestClient, anonymous, kill, start }
import server/test_db
import server/two_worlds
import ./samples { Beach }
import ./sighting { ShellLength, Sighting }
import ./site { Site }
import ./scenes/helpers/replies {
  ShownConflict, ShownId, ShownSuspect, copies_in, females, has_moved, intervals,
  is_already_reported, is_flagged, is_worklist_empty, listed_ids, names, proposals_in, sighting_ids,
  worklist_page,
}
import ./scenes/helpers/requests {
  add_account, admin, as_shown, beach_named, correct, jalova, move_body, move_sightings, report_all,
  report_body, report_of, restore, sample_requests, send_batch, send_report, send_while_shut_out,
  set_aside, tortuguero, with_token,
}
import ./scenes/helpers/rows { set_aside_by, stored_rows }
import ./scenes/helpers/surveys {
  as_in_logbook, as_misread, report_in_2010, report_misreading, report_wrong_digit, with_beaches,
  with_gandoca_twice,
}

with main

// ## Turtles

test "a late report joins two turtles, and any of their tags then finds the whole history" {
  with_beaches(ana => {
    _ = send_report(ana, "C1 C2", "2020-07-01")
    _ = send_report(ana, "M1 M2", "1985-07-01")
    _ = send_report(ana, "Z1", "1985-07-01")
    expect ana.get("/turtles/C2").text_at("name") == "C1"

    _ = send_report(ana, "M2 C1", "2002-07-01")
    turtle = ana.get("/turtles/c-2")
    expect turtle.text_at("name") == "M1" and sighting_ids(turtle) == [2, 4, 1]
    expect turtle.json_at("tags") == `["C1","C2","M1","M2"]`
    expect ana.get("/turtles/M1").body == turtle.body
    expect sighting_ids(ana.get("/turtles/Z1")) == [3]
    expect ana.get("/turtles/Q1").status() == 404 and ana.get("/turtles/%3F").status() == 404
  })
}

// ## Conflicts

test "a history on distant beaches at once is flagged until the misreading is set aside" {
  with_beaches(ana => {
    report_misreading(ana)
    expect is_flagged("A1")
    _ = set_aside(admin(), 4)
    expect not is_flagged("A1") and not is_flagged("B1")
  })
}

test "correcting a beach's position corrects the flags" {
  with_beaches(ana => {
    report_misreading(ana)
    expect admin().put("/beaches/2", tortuguero.replace("Tortuguero", "Next door")).status() == 200
    expect not is_flagged("A1")
  })
}

test "a biologist is shown each conflict, and the misreading first among the suspects" {
  with_beaches(ana => {
    report_misreading(ana)
    found = admin().get("/turtles/B1/conflicts")
    expect found.text_at("turtle") == "A1" and found.json_at("has_more_conflicts") == "false"
    expect found.json_at("conflicts")
      == `[{"sightings":[1,2],"reasons":["distant_beaches"],"resolved_by":[1,4,2]}]`
    expect [0, 1, 2].map(at => found.int_at("suspects.{at}.sighting.id")) == [4, 1, 2]
    expect found.json_at("suspects.0.is_link") == "true"
    expect found.json_at("suspects.0.clears_history") == "true"
    expect found.int_at("suspects.0.resolves") == 1

    _ = set_aside(admin(), 4)
    expect admin().get("/turtles/B1/conflicts").body
      == `{"turtle":"B1","suspects":[],"conflicts":[],"has_more_conflicts":false}`
    expect admin().get("/turtles/Q1/conflicts").status() == 404
  })
}

test "a mistyped century is flagged, and isn't a return" {
  with_beaches(ana => {
    for on in ["2020-07-01", "2023-07-01", "1926-07-01"] {
      expect send_report(ana, "L1", on, beach_id: 2).status() == 201
    }

    expect is_flagged("L1")
    found = admin().get("/turtles/L1/conflicts")
    expect json.decode<List<ShownConflict>>(found.json_at("conflicts")) == [
      ShownConflict { sightings: [3, 1], reasons: ["life_span"], resolved_by: [3, 1] },
      ShownConflict { sightings: [3, 2], reasons: ["life_span"], resolved_by: [3, 2] },
    ]

    suspects = json.decode<List<ShownSuspect>>(found.json_at("suspects"))
    expect suspects.map(it => (it.sighting.id, it.resolves, it.clears_history))
      == [(3, 2, true), (1, 1, false), (2, 1, false)]
    expect admin().get("/statistics/returns").body
      == `{"returns":0,"mean_years":null,"intervals":[],"flagged_left_out":1}`

    _ = set_aside(admin(), 3)
    expect not is_flagged("L1")
    expect admin().get("/statistics/returns").json_at("intervals") == `[{"years":3,"returns":1}]`
  })
}

test "a life can span 25,550 days, and no more" {
  with_beaches(ana => {
    for on in ["1950-07-01", "2020-06-13"] { _ = send_report(ana, "M1", on, beach_id: 2) }
    for on in ["1950-07-01", "2020-06-14"] { _ = send_report(ana, "N1", on, beach_id: 2) }
    expect not is_flagged("M1") and is_flagged("N1")
    expect admin().get("/statistics/returns").json_at("intervals") == `[{"years":70,"returns":1}]`
  })
}

test "a life is too long even if each gap is short, and an old database's sightings count" {
  rows: Sql = """
    insert into beach (name, coast, latitude, longitude) values ('Gandoca', 'caribbean', 9.59, -82.6);
    insert into sighting (beach_id, nested_on, tags, flippers, reported_by) values
      (1, '1950-07-01', array['P1'], array['front_left'], 1),
      (1, '1985-07-01', array['P1', 'P2'], array['front_left', 'front_left'], 1),
      (1, '2021-07-01', array['P2'], array['front_left'], 1)
    """
  with_old_database(:before_token_issuers, [rows], () => {
    found = admin().get("/turtles/P1/conflicts")
    expect found.json_at("conflicts")
      == `[{"sightings":[1,3],"reasons":["life_span"],"resolved_by":[1,2,3]}]`
    suspects = json.decode<List<ShownSuspect>>(found.json_at("suspects"))
    expect suspects.map(it => (it.sighting.id, it.is_link, it.clears_history))
      == [(2, true, true), (1, false, true), (3, false, true)]
  })
}

fn pages_of_conflicts(tag: Str) -> List<Reply> {
  var pages: List<Reply> = [admin().get("/turtles/{tag}/conflicts")]
  while json.parse(pages[pages.size - 1].body).at("next").opt_text() is some(next) {
    pages.push(admin().get("/turtles/{tag}/conflicts?after={next}"))
  }

  pages
}

// Two females with 25 nestings each make 625 conflicts. Two misreadings join them, so no single
// sighting parts them. Years later, sighting 54 is all that joins a third.
test "a misreading is offered even if 500 other conflicts come before its own" {
  with_beaches(ana => {
    small = List.filled_by(25, at => report_body("A1", "{1970 + at}-07-01", shell_cm: "90"))
    large = List.filled_by(25, at => report_body("B1", "{1970 + at}-07-01", shell_cm: "200"))
    expect send_batch(admin(), small + large).status() == 200
    for on in ["2000-07-01", "2001-07-01"] { _ = send_report(ana, "A1 B1", on) }
    _ = send_report(ana, "C1", "2010-07-01", shell_cm: "70")
    expect send_report(ana, "A1 C1", "2012-07-01").int_at("id") == 54

    suspects = pages_of_conflicts("C1")
      .flat_map(page => json.decode<List<ShownSuspect>>(page.json_at("suspects")))
    expect suspects.filter(it => it.is_link).map(it => it.sighting.id) == [54]
  })
}

test "the next page of conflicts keeps its place as the history changes, or is refused" {
  with_beaches(ana => {
    for shell_cm in ["80", "100", "120"] { _ = send_report(ana, "A1", shell_cm: shell_cm) }
    first = admin().get("/turtles/A1/conflicts?limit=2")
    next = first.text_at("next")
    expect first.json_at("conflicts.1.sightings") == "[1,3]" and next == "2000-07-01.1_2000-07-01.3"

    _ = send_report(ana, "A1", "1990-07-01")
    second = admin().get("/turtles/A1/conflicts?after={next}")
    expect second.int_at("conflicts.size") == 1
      and second.json_at("conflicts.0.sightings") == "[2,3]"
    expect second.json_at("has_more_conflicts") == "false" and not second.body.contains("next")
    expect second.json_at("suspects.0.clears_history") == "false"

    _ = set_aside(admin(), 1)
    for after in [next, "2-3", "2", "2-", "a-b", "2000-07-01.2", "2000-07-01.2_", "a.b_c.d"] {
      expect says_start_again(admin().get("/turtles/A1/conflicts?after={after}"))
    }

    for query in ["limit=0", "limit=501"] {
      expect admin().get("/turtles/A1/conflicts?{query}").status() == 400
    }
  })
}

fn pairs_in(page: Reply) -> List<(Int, Int)> {
  json.decode<List<ShownConflict>>(page.json_at("conflicts"))
    .map(it => (it.sightings[0], it.sightings[1]))
}

fn page_after(page: Reply, limit: Int) -> Reply {
  admin().get("/turtles/A1/conflicts?limit={limit}&after={page.text_at("next")}")
}

fn says_start_again(reply: Reply) -> Bool {
  reply.status() == 400 and reply.text_at("field") == "after" and reply.contains("start again")
}

// Her conflicts are sightings 1 and 2, 3 and 4, and 5 and 6.
fn report_three_conflicts(client: TestClient) {
  for on in ["2001-07-01", "2004-07-01", "2007-07-01"] {
    report_all(client, [report_body("A1", on, 1), report_body("A1", on, 2)])
  }
}

test "correcting the last conflict to a later year doesn't hide her others" {
  with_beaches(ana => {
    report_three_conflicts(ana)
    first = admin().get("/turtles/A1/conflicts?limit=1")
    expect pairs_in(first) == [(1, 2)]

    _ = correct(admin(), 2, report_body("A1", "2010-07-01", 2))
    expect says_start_again(page_after(first, 1))
    expect pairs_in(admin().get("/turtles/A1/conflicts")) == [(3, 4), (5, 6)]
  })
}

test "correcting the last conflict to an earlier year doesn't show another twice" {
  with_beaches(ana => {
    report_three_conflicts(ana)
    first = admin().get("/turtles/A1/conflicts?limit=2")
    expect pairs_in(first) == [(1, 2), (3, 4)]

    _ = correct(admin(), 6, report_body("A1", "2007-07-01", 2, shell_cm: "100"))
    expect pairs_in(page_after(first, 2)) == [(5, 6)]

    for id in [3, 4] {
      _ = correct(admin(), id, report_body("A1", "1998-07-01", id - 2))
    }

    expect says_start_again(page_after(first, 2))
  })
}

test "however many conflicts a history has, its pages show each of them once" (seed: Int) {
  set_time_limit(5m)
  var rng = random.new(seed)
  crowd = List.filled_by(
    30 + rng.below(25),
    at => samples.seen(
      at + 1,
      "NONE P{at}",
      "2000-07-0{1 + rng.below(5)}",
      shell_cm: ShellLength(60 + rng.below(80)),
    ),
  )

  by_date = crowd.sorted_by(one => one.nested_on)
  var expected = List<List<Int>>()
  for at, later in by_date {
    for earlier in by_date[..at] {
      if not samples.model_reasons(earlier, later).is_empty() {
        expected.push([earlier.id, later.id])
      }
    }
  }

  with_beaches(_ => {
    reports = crowd.map(one => report_of(Sighting { ..one, beach_id: 1 }))
    expect send_batch(admin(), reports).status() == 200
    shown = pages_of_conflicts("NONE")
      .flat_map(page => json.decode<List<ShownConflict>>(page.json_at("conflicts")))
    expect shown.size == expected.size
    expect shown.map(it => copy it.sightings) == expected
  })
}

// There are few nights, so that many sightings share one.
fn random_nesting(edit rng: random.Rng, tags: Str = "A1") -> Text {
  on = "{2001 + rng.below(4)}-07-01"
  report_body(tags, on, 1 + rng.below(2), shell_cm: "{90 + rng.below(12)}")
}

test "whatever changes between pages, each conflict that lasts is shown once" (seed: Int) {
  set_time_limit(5m)
  var rng = random.new(seed)
  with_beaches(ana => {
    // Sighting 1 is never changed, so that the tag always finds her.
    report_all(ana, List.filled_by(6, at => report_body("A1", "{2001 + at / 2}-07-01", 1 + at % 2)))
    for _ in 0..3 {
      var lasting = pairs_in(admin().get("/turtles/A1/conflicts"))
      limit = 1 + rng.below(3)
      var page = admin().get("/turtles/A1/conflicts?limit={limit}"), shown = pairs_in(page)
      while page.status() == 200 and page.json_at("has_more_conflicts") == "true" {
        (earlier, later) = shown[shown.size - 1]
        id = [earlier, later, 2 + rng.below(5), 2 + rng.below(5)][rng.below(4)]
        is_changed = change_at_random(edit rng, id)
        if is_changed { lasting.retain(pair => pair.0 != id and pair.1 != id) }

        page = page_after(page, limit)
        if page.status() == 200 {
          shown.extend(pairs_in(page))
        } else {
          expect says_start_again(page) and is_changed and (id == earlier or id == later)
        }
      }

      if page.status() == 200 { expect shown.filter(pair => lasting.has(pair)) == lasting }
    }
  })
}

// Says whether this sighting was changed. It may report another instead.
fn change_at_random(edit rng: random.Rng, id: Int) -> Bool {
  kind = if id == 1 { 0 } else { rng.below(8) }
  reply = match kind {
    0 => admin().post("/sightings", random_nesting(edit rng))
    1 => restore(admin(), 2 + rng.below(5))
    2 => set_aside(admin(), id)
    3 => correct(admin(), id, random_nesting(edit rng, "B1"))
    else => correct(admin(), id, random_nesting(edit rng))
  }

  kind >= 2 and reply.status() == 200
}

test "turtles are listed by name, and a biologist can ask for the flagged ones" {
  with_beaches(ana => {
    report_misreading(ana)
    for tags in ["D1", "C1"] { _ = send_report(ana, tags) }
    flagged = admin().get("/turtles?is_flagged=true")
    expect names(flagged) == ["A1"] and flagged.int_at("items.0.sighting_count") == 4
    expect flagged.text_at("items.0.first_seen") == "2000-07-01"
    expect flagged.text_at("items.0.last_seen") == "2003-07-01"
    expect names(admin().get("/turtles?is_flagged=false")) == ["C1", "D1"]

    _ = set_aside(admin(), 4)
    first = admin().get("/turtles?limit=2")
    second = admin().get("/turtles?limit=2&after={first.text_at("next")}")
    expect names(first) == ["A1", "B1"] and names(second) == ["C1", "D1"]
    expect not second.body.contains("next")
  })
}

// ## The worklist

test "a wrong digit has two proposals, which come back if the correction is undone" {
  with_beaches(ana => {
    report_wrong_digit(ana)
    before = stored_rows()
    listed = worklist_page()
    expect names(listed) == ["A11"] and listed.int_at("items.0.sighting_count") == 3
    expect proposals_in(listed)
      == [(3, "tag", report_body("A21/A22", "2003-07-10")), (3, "tag", as_in_logbook())]
    expect stored_rows() == before

    expect correct(admin(), 3, listed.json_at("items.0.proposals.1.report")).status() == 200
    expect is_worklist_empty()
    expect correct(admin(), 3, as_misread()).status() == 200
    expect worklist_page().body == listed.body
  })
}

fn clear_swapped_sides() {
  expect proposals_in(worklist_page()) == [(2, "sides", report_body("S1/S2", "2013-07-01"))]
  expect correct(admin(), 2, report_body("S1/S2", "2013-07-01")).status() == 200
  expect not is_flagged("S1") and intervals() == `[{"years":3,"returns":2}]`
}

test "swapped sides are proposed, and the correction brings back her returns" {
  with_beaches(ana => {
    for (tags, year) in [("S1/S2", 2010), ("S2/S1", 2013), ("S1/S2", 2016)] {
      report_all(ana, [report_body(tags, "{year}-07-01")])
    }

    clear_swapped_sides()
  })
}

test "a database from before corrections opens as it was, and its sightings can be corrected" {
  rows: Sql = """
    insert into beach (name, coast, latitude, longitude)
    values ('Tortuguero', 'caribbean', 10.54, -83.5);
    insert into sighting (beach_id, nested_on, tags, flippers, reported_by) values
      (1, '2010-07-01', '\{S1,S2}', '\{front_left,front_right}', 1),
      (1, '2013-07-01', '\{S1,S2}', '\{front_right,front_left}', 1),
      (1, '2016-07-01', '\{S1,S2}', '\{front_left,front_right}', 1),
      (1, '2010-07-01', '\{T1}', '\{front_left}', 1);
    update sighting
    set set_aside_by = 1, set_aside_at = '2020-01-01 00:00Z', set_aside_reason = 'misread'
    where id = 4
    """
  with_old_database(:before_corrections, [rows], () => {
    for at, (tags, year) in [("S1/S2", 2010), ("S2/S1", 2013), ("S1/S2", 2016), ("T1", 2010)] {
      shown = admin().get("/sightings/{at + 1}")
      expect shown.contains(
        as_shown(report_body(tags, "{year}-07-01")).trim_prefix(`{`).trim_suffix(`}`)
      )
      expect shown.json_at("corrections") == "[]"
    }

    expect listed_ids("is_set_aside=true") == [4]
    clear_swapped_sides()

    kill()
    start([])
    again = admin().post("/sightings", report_body("S2/S1", "2013-07-01"))
    expect again.status() == 200 and again.int_at("id") == 2
    expect again.json_at("corrections.0.was") == as_shown(report_body("S2/S1", "2013-07-01"))
  })
}

test "a wrong length is dropped, unless the biologist knows the true one" {
  with_beaches(ana => {
    for (day, shell_cm) in [("01", "100.0"), ("13", "90.0"), ("25", "100.5")] {
      report_all(ana, [report_body("L1", "2010-07-{day}", shell_cm: shell_cm)])
    }

    expect proposals_in(worklist_page()) == [(2, "length", report_body("L1", "2010-07-13"))]
    corrected =
      correct(admin(), 2, report_body("L1", "2010-07-13", shell_cm: each("100.0", "null")))
    expect corrected.json_at("corrections.0.was.shell_cm") == "90.0" and is_worklist_empty()
  })
}

test "a mistyped century is listed with no proposal" {
  with_beaches(ana => {
    report_all(ana, ["2020-07-01", "2023-07-01", "1926-07-01"].map(on => report_body("C1", on)))
    expect worklist_page().body == `{"items":[{"name":"C1","sighting_count":3,"proposals":[]}]}`
  })
}

test "an edit isn't proposed if it would make one sighting the same as another" {
  with_beaches(ana => {
    report_all(ana, [report_body("D1/D2", "2010-07-01"), report_body("D2/D1", "2010-07-01")])
    expect worklist_page().body == `{"items":[{"name":"D1","sighting_count":2,"proposals":[]}]}`
  })
}

test "an edit isn't proposed while a sighting outside the history owns its wording" {
  with_beaches(ana => {
    mended = report_body("S1/S2", "2013-07-01")
    report_all(ana, [
      report_body("S1/S2"),
      report_body("S2/S1", "2013-07-01"),
      report_body("Z1"),
      mended,
    ])
    other = (1, "sides", as_shown(report_body("S2/S1")))
    _ = set_aside(admin(), 4)
    expect proposals_in(worklist_page()) == [other]

    // It's still sighting 4's first wording.
    _ = correct(admin(), 4, report_body("Z2"))
    expect proposals_in(worklist_page()) == [other]

    // A later wording is only owned while it's the present one.
    _ = correct(admin(), 3, other.2)
    _ = set_aside(admin(), 3)
    expect proposals_in(worklist_page()) == []
    _ = correct(admin(), 3, report_body("Z3"))
    expect proposals_in(worklist_page()) == [other]
  })
}

test "a sighting's own first wording is proposed if a correction was the slip" {
  with_beaches(ana => {
    report_all(ana, ["2000-07-01", "2003-07-01", "2006-07-01"].map(on => report_body("S1", on)))
    _ = correct(admin(), 1, report_body("/S1"))
    expect proposals_in(worklist_page()) == [(1, "sides", report_body("S1"))]
  })
}

test "an edit isn't proposed if its date would be refused" {
  rows: Sql = """
    insert into beach (name, coast, latitude, longitude) values ('Gandoca', 'caribbean', 9.59, -82.6);
    insert into sighting (beach_id, nested_on, tags, flippers, reported_by) values
      (1, '2000-07-01', array['F1'], array['front_left'], 1),
      (1, '2030-07-01', array['F1'], array['front_right'], 1)
    """
  with_rows([rows], () => {
    expect proposals_in(worklist_page()) == [(1, "sides", report_body("/F1"))]
  })
}

test "a history of 200 sightings has proposals, and one of 201 can only be corrected by hand" {
  with_beaches(ana => {
    first = time.Date.parse("2010-01-01") else panic("that's a date")
    nights = List.filled_by(200, at => "{first.plus_days(at) else panic("that's a date")}")
    reports = nights.map(on => report_body(if on == nights[199] { "/Z1" } else { "Z1" }, on))
    expect send_batch(admin(), reports).int_at("added") == 200
    expect proposals_in(worklist_page()) == [(200, "sides", report_body("Z1", nights[199]))]

    report_all(ana, [report_body("Z1", "2011-01-01")])
    expect worklist_page().body == `{"items":[{"name":"Z1","sighting_count":201,"proposals":null}]}`
    expect correct(admin(), 200, report_body("Z1", nights[199])).status() == 200
    expect is_worklist_empty()
  })
}

test "the worklist has the flagged turtles by name, in pages" {
  with_beaches(ana => {
    for tag in ["D1", "B1", "A1"] { report_all(ana, [report_body(tag), report_body("/{tag}")]) }
    report_all(ana, [report_body("C1"), report_body("E1")])
    first = worklist_page("limit=2")
    second = worklist_page("limit=2&after={first.text_at("next")}")
    expect names(first) == ["A1", "B1"] and names(second) == ["D1"]
    expect not second.body.contains("next") and not worklist_page("limit=3").body.contains("next")
    for query in ["limit=0", "limit=10001", "after=%3F"] {
      expect worklist_page(query).status() == 400
    }
  })
}

// ## Statistics

test "a flagged history has no returns until its misreading is set aside" {
  with_beaches(ana => {
    report_misreading(ana)
    expect admin().get("/statistics/returns").body
      == `{"returns":0,"mean_years":null,"intervals":[],"flagged_left_out":1}`
    expect admin().get("/statistics/females").json_at("seasons.0")
      == `{"season":2000,"females":1,"flagged":1}`

    _ = set_aside(admin(), 4)
    expect admin().get("/statistics/returns").body
      == `{"returns":1,"mean_years":3.00,"intervals":[{"years":3,"returns":1}],"flagged_left_out":0}`
    expect admin().get("/statistics/females").json_at("seasons")
      == `[{"season":2000,"females":2,"flagged":0},{"season":2003,"females":1,"flagged":0}]`
  })
}

// Postgres reads a row that has been updated after the others.
test "setting a sighting aside and restoring it doesn't move a return to another beach" {
  with_beaches(ana => {
    expect admin().post("/beaches", jalova).int_at("id") == 3
    _ = send_report(ana, "A1", "2000-07-01")
    for beach_id in [1, 3] { _ = send_report(ana, "A1", "2003-07-01", beach_id) }
    queries = ["returns", "returns?beach_id=1", "returns?beach_id=3"]
    before = queries.map(query => admin().get("/statistics/{query}").int_at("returns"))

    expect set_aside(admin(), 2).status() == 200 and restore(admin(), 2).status() == 200
    expect queries.map(query => admin().get("/statistics/{query}").int_at("returns")) == before
    expect before == [1, 1, 1]
  })
}

test "statistics can be for one beach, and a season can begin in any month" {
  with_beaches(ana => {
    _ = send_report(ana, "A1", "2000-12-20")
    _ = send_report(ana, "A1", "2001-01-05")
    _ = send_report(ana, "A1", "2003-01-05", beach_id: 2)
    expect admin().get("/statistics/females?beach_id=1&first_month=7").json_at("seasons")
      == `[{"season":2000,"females":1,"flagged":0}]`
    expect admin().get("/statistics/returns?beach_id=1").int_at("returns") == 0
    expect admin().get("/statistics/returns?beach_id=2").int_at("returns") == 1

    for query in ["females?first_month=13", "females?beach_id=3", "returns?beach_id=3"] {
      expect admin().get("/statistics/{query}").status() == 400
    }
  })
}

// ## Names in a query

fn refuses_name(reply: Reply, name: Str) -> Bool {
  reply.status() == 400
    and reply.text_at("field") == name
    and reply.text_at("error").starts_with(name)
}

test "a misspelled filter is refused, and doesn't give the whole survey's figures" {
  with_gandoca_twice(ana => {
    report_in_2010(ana, [("G1", 1), ("H1", 3)])
    expect females("beach_id=3") == [(2010, 1)]
    for (path, name) in [
      ("/statistics/females?beach=3", "beach"),
      ("/statistics/females?beach_id=3&first_mouth=7", "first_mouth"),
      ("/sightings?beach=3", "beach"),
      ("/turtles?flagged=true", "flagged"),
      ("/turtles/G1?limit=1", "limit"),
    ] {
      expect refuses_name(admin().get(path), name)
    }

    before = stored_rows()
    dry_run = admin().post("/beaches/3/move-sightings?dry_run=true", move_body(2))
    expect refuses_name(dry_run, "dry_run") and stored_rows() == before

    expect ana.get("/statistics/females?beach=3").status() == 403
    expect anonymous().get("/statistics/females?beach=3").status() == 401
    expect anonymous().get("/healthz?x=1").status() == 200
    expect has_moved(move_sightings(admin(), 3, 2), 1)
  })
}

// From README.md.
fn names_taken_by(method: Str, path: Str) -> List<Text> {
  match "{method} {path}" {
    "GET /accounts" | "GET /beaches" | "GET /worklist" => ["after", "limit"]
    "GET /sightings" => ["after", "limit", "beach_id", "tag", "is_set_aside"]
    "GET /turtles" => ["after", "limit", "is_flagged"]
    "GET /turtles/A1/conflicts" => ["after", "limit"]
    "GET /statistics/females" => ["beach_id", "first_month"]
    "GET /statistics/returns" => ["beach_id"]
    else => []
  }
}

// No name takes the value "?", so a route that doesn't refuse it has ignored the name.
test "no route ignores a name in its query, or refuses one that it takes" {
  set_time_limit(5m)
  with_beaches(ana => {
    for tags in ["A1", "B1"] { _ = send_report(ana, tags) }
    before = stored_rows()
    all_names =
      Set.of(sample_requests().flat_map(((method, path, _)) => names_taken_by(method, path)))
    for (method, path, body) in sample_requests() {
      if path == "/accounts/1/token" { continue }  // It gets 403, which the next test covers.
      for name in all_names.keys() + ["x", "Limit", "limit[]", "id", "reason"] {
        refused = admin().call(method, "{path}?{name.percent_encode()}=%3F", body)
        is_taken = names_taken_by(method, path).has(name)
        expect refused.status() == 400 and refused.contains(name)
        expect refused.contains("isn't a query name") != is_taken
      }
    }

    expect stored_rows() == before
  })
}

test "a name that a route doesn't take comes after each 401 and 403, and before a 404" {
  with_beaches(_ => {
    client = match each("a stranger", "a volunteer", "a biologist") {
      "a stranger" => anonymous()
      "a volunteer" => add_account("beto", :volunteer)
      else => add_account("bea", :biologist)
    }

    more: List<(Str, Str, Text)> = [
      ("POST", "/accounts/3/token", `{}`),
      ("POST", "/accounts/99/token", `{}`),
      ("GET", "/sightings/99", `{}`),
    ]
    for (method, path, body) in sample_requests() + more {
      refused = client.call(method, "{path}?x=1", body)
      status = client.call(method, path, body).status()
      if status is 401 | 403 {
        expect refused.status() == status
      } else {
        expect refuses_name(refused, "x")
      }
    }
  })
}

test "a query's names are read as the filters read them, however they're written" {
  with_gandoca_twice(ana => {
    report_in_2010(ana, [("G1", 1), ("H1", 3)])
    for query in ["beach%5Fid=3", "&beach_id=3&&", "first_month=1&%62each_id=3"] {
      expect females(query) == [(2010, 1)]
    }

    for (query, name) in [
      ("beach", "beach"),
      ("beach=", "beach"),
      ("beach_id+=3", "beach_id "),
      ("beach_id%3D3", "beach_id=3"),
      ("?beach_id=3", "?beach_id"),
      ("beach_id=x&b=3&c=4", "b"),
    ] {
      expect refuses_name(admin().get("/statistics/females?{query}"), name)
    }

    for query in ["=3", "%FF=3", "%=3", "%00=3", "first_month=1;beach_id=3"] {
      expect admin().get("/statistics/females?{query}").status() == 400
    }

    expect admin().call("HEAD", "/sightings?beach_id=3", "").status() == 200
    expect admin().call("HEAD", "/sightings?beach=3", "").status() == 400
  })
}

// ## The whole server

test "nothing is shown without signing in, and a volunteer can't use a biologist's routes" {
  with_beaches(ana => {
    report_misreading(ana)
    for path in ["/beaches", "/sightings", "/sightings/1", "/turtles/A1"] {
      expect anonymous().get(path).status() == 401 and ana.get(path).status() == 200
    }

    for path in [
      "/turtles", "/turtles/A1/conflicts", "/statistics/females", "/statistics/returns",
      "/worklist",
    ] {
      expect anonymous().get(path).status() == 401 and ana.get(path).status() == 403
    }

    expect send_report(anonymous(), "A1").status() == 401
    expect with_token("stranger", "a guess").get("/sightings").status() == 401
  })
}

test "once a token has ended, no request that was begun with it reads or changes anything" {
  with_beaches(ana => {
    for tags in ["A1", "B1"] { _ = send_report(ana, tags) }
    _ = set_aside(admin(), 2)
    bea_id = admin().post("/accounts", `{"name":"bea","role":"biologist"}`).int_at("id")
    before = stored_rows()
    let_in = sample_requests().filter(((method, path, body)) => {
      bea = with_token("bea", admin().post("/accounts/{bea_id}/token", "").text_at("token"))
      send_while_shut_out(bea, bea_id, method, path, body).status() != 401
    })

    expect let_in.map(((method, path, _)) => "{method} {path}") == []
    expect stored_rows() == before
  })
}

// Everyone shares one survey, so this is only about roles. It covers routes that are added later.
test "no route lets a volunteer do a biologist's work, or a biologist do the admin's" {
  set_time_limit(5m)
  access_test.run(with_server, set_up_patrol, [:shared("/*")], read_rows: test_db.rows)
}

test "no request gets a 500" (seed: request_search.Seed) {
  set_time_limit(5m)
  request_search.run(with_server, seed, set_up_patrol, requests: 200)
}

fn set_up_patrol(name: Str) -> Customer {
  biologist = add_account("{name} the biologist", :biologist)
  volunteer = add_account("{name} the volunteer", :volunteer)
  beach_id = biologist.post("/beaches", tortuguero.replace("Tortuguero", name)).int_at("id")
  ids = ["90", "120", "91"].map(
    shell_cm => send_report(volunteer, name, "2000-07-01", beach_id, shell_cm).int_at("id")
  )
  expect set_aside(biologist, ids[2]).status() == 200
  expect send_batch(biologist, [report_body(name, "2003-07-01", beach_id)]).status() == 200
  retagged = report_body("{name} {name}2", "2000-07-01", beach_id, "120")
  expect correct(biologist, ids[1], retagged).status() == 200
  twin_id = biologist.post("/beaches", beach_named("Playa {name}")).int_at("id")
  expect send_report(volunteer, name, "2006-07-01", twin_id).status() == 201
  expect has_moved(move_sightings(biologist, twin_id, beach_id), 1)
  place = "2000-07-01.{ids[0]}"
  expect biologist.get("/turtles/{name}/conflicts?after={place}_{place}").status() == 200
  Customer {
    people: [biologist, volunteer],
    refused: [
      (volunteer, "POST PUT DELETE /* except /sightings"),
      (volunteer, "/accounts/*"),
      (volunteer, "/statistics/*"),
      (volunteer, "/worklist"),
      (volunteer, "/turtles/* except /turtles/:tag"),
    ],
    never_changes: [
      ([biologist], "select account::text from account where role <> 'volunteer'"),
      ([volunteer], "select account::text from account"),
      ([volunteer], "select beach::text from beach"),
      ([volunteer], "select correction::text from correction"),
      (
        [volunteer],
        "select sighting::text from sighting where (id <= {ids[2]} or set_aside_at is not null)",
      ),
    ],
  }
}

test "someone who isn't signed in can't tell where a turtle nested, or that it did" {
  two_worlds.run(with_server, worlds => {
    outsiders = [anonymous(), with_token("stranger", "a guess")]
    _ = worlds.secretly(owner: admin(), outsiders, () => admin().post("/beaches", tortuguero))
    _ = worlds.secretly(owner: admin(), outsiders, () => send_report(admin(), "A1"))
    worlds.also_get(["/turtles/A1", "/turtles/A1/conflicts", "/sightings?tag=A1"])
  })
}

type SmallNumber = Int where 0 <= it <= 5

type Action =
  | report(SmallNumber, SmallNumber, Bool)
  | set_aside(SmallNumber)
  | restore(SmallNumber)
  | crash

type Actions = List<Action> where it.size <= 14

// Every report is for one night, so a turtle is flagged exactly if it's on both beaches.
test "the server agrees with a plain list of sightings" (actions: Actions) {
  set_time_limit(5m)
  with_beaches(ana => {
    var reported = List<Sighting>(), aside = Set<Int>()
    for action in [Action.report(0, 1, false), :report(2, 3, true)] + actions {
      match action {
        :report(a, b, is_far) => {
          tags = if a == b { "T{a}" } else { "T{min(a, b)} T{max(a, b)}" }
          reply = send_report(ana, tags, beach_id: if is_far { 2 } else { 1 })
          new = samples.seen(
            reply.int_at("id"),
            tags,
            beach: if is_far { :gandoca } else { :tortuguero },
          )
          expect reply.status() == if reported.has(new) { 200 } else { 201 }
          reported.push_unique(new)
        }
        :set_aside(pick) => {
          id = reported[pick % reported.size].id
          expect set_aside(admin(), id).status() == 200
          aside.add(id)
        }
        :restore(pick) => {
          id = reported[pick % reported.size].id
          expect restore(admin(), id).status() == 200
          _ = aside.swap_remove(id)
        }
        :crash => {
          kill()
          start([])
        }
      }
    }

    expect_turtles(reported.filter(one => not aside.has(one.id)))
  })
}

// One turtle is found by SQL, and the list by the code, so this checks both.
fn expect_turtles(accepted: [Sighting]) {
  var counts = Map<Text, Int>()
  for number in 0..=5 {
    tag = "T{number}"
    turtle = admin().get("/turtles/{tag}")
    wearer = accepted.first_where(one => one.has_tag(tag)) else {
      expect turtle.status() == 404
      continue
    }

    ids = samples.model_turtle(accepted, wearer)
    expect sighting_ids(turtle).sorted() == ids
    expect is_flagged(tag) == samples.model_conflicts(accepted).any(pair => ids.has(pair.0))
    counts[turtle.text_at("name")] = ids.size
  }

  listed = admin().get("/turtles")
  expect names(listed) == counts.keys().sorted()
  for at, name in names(listed) {
    expect listed.int_at("items.{at}.sighting_count") == counts[name]
  }
}

// ## A whole survey against the plain models

// Positions in `reports` are picked by a number, which wraps round.
type Pick = Int where 0 <= it <= 11

type Step =
  | report_more
  | resend(Pick)
  | set_aside(Pick)
  | restore(Pick)
  | correct(Pick)
  | copy_wording(to: Pick, from: Pick)
  | move(Beach, Beach)
  | move_sightings(from: Pick, to: Beach)
  | crash

type Steps = List<Step> where it.size <= 6

// What the server has been told. A beach's id is its position in `sites`, plus 1.
data Logbook {
  sites: List<Site>,
  reports: List<Sighting> = [],  // In their present wordings.
  earlier: List<Sighting> = [],  // What each correction replaced, oldest first.
  aside: Set<Int> = Set(),
}

test "after each change, turtles, conflicts and statistics are those of the plain models" (
  seed: Int,
  steps: Steps,
) {
  set_time_limit(5m)
  with_server(() => {
    var book = Logbook.begin()

    // Each run corrects something, sets something aside and tries a move, however few its steps
    // are.
    book.report(samples.seen(0, "T0"))
    for one in samples.random_survey(seed) { book.report(one) }
    opening: List<Step> = [
      :correct((seed / 12).floor_mod(12)),
      :set_aside(seed.floor_mod(12)),
      :move_sightings((seed / 5).floor_mod(12), Beach.all[seed.floor_mod(5)]),
    ]
    for at, step in opening + steps {
      book.take_step(step, seed +% at +% 1)
      accepted = book.accepted()
      expect_histories(accepted)
      expect_statistics(accepted)
      book.expect_sightings()
      book.expect_worklist()
    }
  })
}

test "each proposal that's due is listed, and clears its history when it's sent" (seed: Int) {
  set_time_limit(5m)
  var rng = random.new(seed)
  with_server(() => {
    var book = Logbook.begin()
    for one in samples.slipped_survey(seed) { book.report(one) }

    // Some of the edits are reported and set aside, so that they'd be refused.
    for her in book.flagged() {
      for tried in book.due_proposals(her.sightings).filter(_ => rng.below(4) == 0) {
        book.send(tried.corrected)
        book.set_aside(book.reports[book.reports.size - 1].id)
      }
    }

    book.expect_worklist()
    listed = worklist_page()
    for at, name in names(listed) {
      turtle = admin().get("/turtles/{name}")
      for (id, _, report) in proposals_in(listed, at) {
        corrected = correct(admin(), id, report)
        expect corrected.status() == 200
        for one in book.reports.filter(it => sighting_ids(turtle).has(it.id)) {
          expect not is_flagged(admin().get("/sightings/{one.id}").text_at("tags.0.tag"))
        }

        last = corrected.int_at("corrections.size") - 1
        expect correct(admin(), id, corrected.json_at("corrections.{last}.was")).status() == 200
      }
    }

    expect worklist_page().body == listed.body
  })
}

test "getting past a move's 409 as README.md says loses no nesting, and adds none" (seed: Int) {
  set_time_limit(5m)
  var rng = random.new(seed)
  with_server(() => {
    var book = Logbook.begin()
    for _ in 0..10 {
      book.report(samples.seen(0, "T{rng.below(4)}", beach: Beach.all[rng.below(2)]))
      one = book.pick(Pick(rng.below(12)))
      match rng.below(4) {
        0 | 1 => book.set_aside(one.id)
        2 => book.correct(one.id, Sighting { ..one, shell_cm: 100 })
        else => {}
      }
    }

    nested = tags_in(book.accepted())
    for (copy_id, owner_id, owner_is_set_aside) in book.move_sightings(2, 1) {
      if owner_is_set_aside { book.restore(owner_id) }
      book.set_aside(copy_id)
    }

    counted = listed_ids("is_set_aside=false")
    expect book.move_sightings(2, 1) == []
    expect listed_ids("is_set_aside=false") == counted
    expect listed_ids("is_set_aside=false&beach_id=1") == counted
    expect names(admin().get("/turtles")) == nested
    book.expect_sightings()
  })
}

fn Logbook.begin() -> Logbook {
  for beach in Beach.all {
    expect admin().post("/beaches", beach_body(beach, beach)).status() == 201
  }

  Logbook { sites: Beach.all.map(beach => samples.site_of(beach)) }
}

fn Logbook.set_aside(edit self, id: Int) {
  expect set_aside(admin(), id).status() == 200
  @aside.add(id)
}

fn Logbook.restore(edit self, id: Int) {
  expect restore(admin(), id).status() == 200
  _ = @aside.swap_remove(id)
}

fn Logbook.take_step(edit self, step: Step, seed: Int) {
  match step {
    :report_more => for one in samples.random_survey(seed).first_items(3) { @report(one) }
    :resend(pick) => for one in @wordings_of(@pick(pick).id) { @send(one) }
    :set_aside(pick) => @set_aside(@pick(pick).id)
    :restore(pick) => @restore(@aside.keys().get(pick % max(@aside.size, 1)) else @pick(pick).id)
    :correct(pick) => for one in samples.random_survey(seed).first_items(1) {
      @correct(@pick(pick).id, as_sent(one))
    }
    :copy_wording(to, from) => for one in @wordings_of(@pick(from).id).reversed() {
      @correct(@pick(to).id, one)
    }
    :move(beach, to) => {
      expect admin().put("/beaches/{Int(beach) + 1}", beach_body(beach, to)).status() == 200
      @sites[Int(beach)] = samples.site_of(to)
    }
    :move_sightings(from, to) => _ = @move_sightings(@pick(from).beach_id, Int(to) + 1)
    :crash => {
      kill()
      start([])
    }
  }
}

fn Logbook.pick(self, pick: Pick) -> Sighting { @reports[pick % @reports.size] }

fn as_sent(sample: Sighting) -> Sighting { Sighting { ..sample, beach_id: sample.beach_id + 1 } }

fn in_order(one: Sighting) -> Sighting {
  Sighting { ..one, tags: one.tags.sorted_by(it => it.tag[..]) }
}

fn Logbook.report(edit self, sample: Sighting) { @send(as_sent(sample)) }

fn Logbook.send(edit self, sent: Sighting) {
  reply = admin().post("/sightings", report_of(sent))
  owner = @owner_of(sent)
  expect reply.status() == if owner is none { 201 } else { 200 }
  if owner is some(id) {
    expect reply.int_at("id") == id
  } else {
    @reports.push(Sighting { ..in_order(sent), id: reply.int_at("id") })
  }
}

fn Logbook.correct(edit self, id: Int, sent: Sighting) {
  reply = correct(admin(), id, report_of(sent))
  is_free = (@owner_of(sent) else id) == id
  expect if is_free { reply.status() == 200 } else { is_already_reported(reply) }

  corrected = Sighting { ..in_order(sent), id }
  for edit one in @reports {
    if is_free and one.id == id and one != corrected { @earlier.push(replace(edit one, corrected)) }
  }
}

// Returns the copies that it was refused for, as `copies_in` does.
fn Logbook.move_sightings(edit self, from: Int, to: Int) -> List<(Int, Int, Bool)> {
  reply = move_sightings(admin(), from, to)
  if from == to {
    expect reply.status() == 400
    return []
  }

  var moving = List<Sighting>(), copies = List<(Int, Int, Bool)>(), left_behind = 0
  for one in @reports.filter(it => it.beach_id == from) {
    owner = @owner_of(Sighting { ..one, beach_id: to }) else one.id
    if owner == one.id {
      moving.push(one)
    } else if @aside.has(one.id) {
      left_behind += 1
    } else {
      copies.push((one.id, owner, @aside.has(owner)))
    }
  }

  if not copies.is_empty() {
    expect copies_in(reply) == copies
    return copies
  }

  expect has_moved(reply, moving.size, left_behind)
  @earlier.extend(moving)
  for edit one in @reports {
    if moving.has(one) { one.beach_id = to }
  }

  []
}

// From its first to its present one.
fn Logbook.wordings_of(self, id: Int) -> List<Sighting> {
  (@earlier + @reports).filter(one => one.id == id)
}

fn Logbook.owner_of(self, sent: Sighting) -> Int? {
  @reports.first_where(one => {
    [@wordings_of(one.id)[0], one].any(it => report_of(it) == report_of(in_order(sent)))
  })?.id
}

fn Logbook.expect_sightings(self) {
  listed = admin().get("/sightings")
  expect listed.int_at("items.size") == @reports.size
  for at, one in @reports {
    was = @earlier.filter(it => it.id == one.id)
    expect listed.int_at("items.{at}.corrections.size") == was.size
    for number, before in was {
      expect listed.json_at("items.{at}.corrections.{number}.was") == report_of(before)
    }
  }

  for tag in ["T0", "T1"] {
    expect listed_ids("tag={tag}") == @reports.filter(one => one.has_tag(tag)).map(one => one.id)
  }
}

fn Logbook.flagged(self) -> List<samples.ModelFemale> {
  samples.model_females(@accepted()).filter(her => her.is_flagged)
}

fn Logbook.due_proposals(self, hers: [Sighting]) -> List<samples.ModelProposal> {
  samples.model_proposals(@accepted(), hers)
    .filter(tried => (@owner_of(tried.corrected) else tried.corrected.id) == tried.corrected.id)
}

fn Logbook.expect_worklist(self) {
  listed = worklist_page()
  expect names(listed) == names(admin().get("/turtles?is_flagged=true"))
  for her in @flagged() {
    at = names(listed).find_where(name => tags_in(her.sightings).has(name))
      else panic("she isn't listed")
    expect listed.int_at("items.{at}.sighting_count") == her.sightings.size
    expect proposals_in(listed, at) == @due_proposals(her.sightings)
      .map(it => (it.corrected.id, copy it.kind, report_of(in_order(it.corrected))))
  }
}

fn Logbook.accepted(self) -> List<Sighting> {
  @reports
    .filter(one => not @aside.has(one.id))
    .map(one => Sighting { ..one, site: @sites[one.beach_id - 1] })
}

fn beach_body(named: Beach, at: Beach) -> Text {
  site = samples.site_of(at)
  json.object()
    .put("name", named.name)
    .put("coast", site.coast)
    .put("latitude", site.latitude)
    .put("longitude", site.longitude)
    .finish()
}

fn expect_histories(accepted: [Sighting]) {
  females = samples.model_females(accepted)
  listed = admin().get("/turtles")
  expect names(listed).size == females.size
  for her in females {
    by_date = her.sightings.sorted_by(one => (one.nested_on, one.id))
    (first, last) = (by_date[0], by_date[by_date.size - 1])
    name = tags_in(by_date.filter(one => one.nested_on == first.nested_on))[0]
    at = names(listed).find(name) else panic("she isn't listed")
    expect listed.json_at("items.{at}")
      == json.object()
        .put("name", name)
        .put("is_flagged", her.is_flagged)
        .put("sighting_count", by_date.size)
        .put("first_seen", first.nested_on)
        .put("last_seen", last.nested_on)
        .finish()

    // Asking by her newest tag makes the database follow the chain back.
    turtle = admin().get("/turtles/{last.tags[0].tag}")
    expect turtle.text_at("name") == name and turtle.json_at("is_flagged") == "{her.is_flagged}"
    expect turtle.json_at("tags") == json.encode(tags_in(by_date))
    expect sighting_ids(turtle) == by_date.map(one => one.id)
    expect_diagnosis(admin().get("/turtles/{name}/conflicts"), by_date)
  }
}

fn tags_in(sightings: [Sighting]) -> List<Text> {
  Set.of(sightings.flat_map(one => one.tags.map(reading => "{reading.tag}"))).keys().sorted()
}

// This removes each sighting in turn, to see which conflicts go.
fn expect_diagnosis(reply: Reply, by_date: [Sighting]) {
  ids = by_date.map(one => one.id)
  left = Map.of(ids, id => (id, samples.model_conflicts(by_date.filter(one => one.id != id))))
  var conflicts = List<ShownConflict>()
  for at, later in by_date {
    for earlier in by_date[..at] {
      reasons = samples.model_reasons(earlier, later)
      pair = (min(earlier.id, later.id), max(earlier.id, later.id))
      resolved_by = ids.filter(id => not left[id].has(pair)).sorted()
      if not reasons.is_empty() {
        conflicts.push(ShownConflict { sightings: [earlier.id, later.id], reasons, resolved_by })
      }
    }
  }

  shown = json.decode<List<ShownConflict>>(reply.json_at("conflicts"))
  expect shown.map(it => ShownConflict {
    ..it,
    reasons: it.reasons.sorted(),
    resolved_by: it.resolved_by.sorted(),
  }) == conflicts

  expect reply.json_at("has_more_conflicts") == "false"

  suspects = ids.map(id => ShownSuspect {
    sighting: ShownId { id },
    resolves: conflicts.count(it => it.resolved_by.has(id)),
    is_link: conflicts.any(it => it.resolved_by.has(id) and not it.sightings.has(id)),
    clears_history: left[id].is_empty(),
  })

  expect json.decode<List<ShownSuspect>>(reply.json_at("suspects"))
    == suspects
      .filter(it => it.resolves > 0)
      .sorted_by(it => (not it.clears_history, -it.resolves, not it.is_link))
}

fn expect_statistics(accepted: [Sighting]) {
  for beach_id in [none, some(Int(Beach.tortuguero) + 1), some(Int(Beach.jalova) + 1)] {
    query = if beach_id is some(id) { "beach_id={id}" } else { "" }
    expect admin().get("/statistics/returns?{query}").body
      == json.encode(samples.model_returns(accepted, beach_id))
    expect admin().get("/statistics/females?first_month=7&{query}").json_at("seasons")
      == json.encode(samples.model_seasons(accepted, beach_id, 7))
  }
}
