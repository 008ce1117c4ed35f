// The flagged turtles, and the corrections that are proposed for each.
import sql
import time
import server/scenarios { kill, start }
import ../main { with_old_database, with_rows }
import ../samples
import ../sighting { Flipper, Reading, Sighting }
import ./helpers/replies {
  has_moved, intervals, is_flagged, is_worklist_empty, listed_ids, names, proposals_in,
  worklist_page,
}
import ./helpers/requests {
  admin, as_shown, correct, move_sightings, report_all, report_body, report_of, send_batch,
  set_aside,
}
import ./helpers/rows { set_aside_by, stored_rows }
import ./helpers/surveys {
  as_in_logbook, as_misread, report_wrong_digit, with_beaches, with_gandoca_twice,
}

with main

test "a wrong digit has two proposals, which come back if the correction is undone" {
  with_beaches(ana => {
    report_wrong_digit(ana)
    before = stored_rows()
    listed = worklist_page()
    expect names(listed) == ["A11"] and listed.int_at("items.0.sighting_count") == 3
    expect proposals_in(listed)
      == [(3, "tag", report_body("A21/A22", "2003-07-10")), (3, "tag", as_in_logbook())]
    expect stored_rows() == before

    expect correct(admin(), 3, listed.json_at("items.0.proposals.1.report")).status() == 200
    expect is_worklist_empty()
    expect correct(admin(), 3, as_misread()).status() == 200
    expect worklist_page().body == listed.body
  })
}

fn clear_swapped_sides() {
  expect proposals_in(worklist_page()) == [(2, "sides", report_body("S1/S2", "2013-07-01"))]
  expect correct(admin(), 2, report_body("S1/S2", "2013-07-01")).status() == 200
  expect not is_flagged("S1") and intervals() == `[{"years":3,"returns":2}]`
}

test "swapped sides are proposed, and the correction brings back her returns" {
  with_beaches(ana => {
    for (tags, year) in [("S1/S2", 2010), ("S2/S1", 2013), ("S1/S2", 2016)] {
      report_all(ana, [report_body(tags, "{year}-07-01")])
    }

    clear_swapped_sides()
  })
}

fn rear_and_front(
  year: Int,
  beach_id: Int,
  r1: Flipper = :rear_left,
  r2: Flipper = :front_right,
) -> Text {
  tags = [Reading { tag: "R1", flipper: r1 }, Reading { tag: "R2", flipper: r2 }]
  report_of(Sighting { ..samples.seen(0, "R1", "{year}-07-01"), beach_id, tags })
}

test "after a move, a proposal is for the beach that the sighting went to" {
  with_gandoca_twice(_ => {
    report_all(admin(), [
      rear_and_front(2010, 3),
      rear_and_front(2013, 3, :rear_right, :front_left),
      rear_and_front(2016, 3),
    ])
    expect has_moved(move_sightings(admin(), 3, 2), 3)

    listed = worklist_page()
    expect names(listed) == ["R1"]
    expect proposals_in(listed) == [(2, "sides", rear_and_front(2013, 2))]

    corrected = correct(admin(), 2, listed.json_at("items.0.proposals.0.report"))
    expect corrected.int_at("corrections.size") == 2
    expect [0, 1].map(at => corrected.int_at("corrections.{at}.was.beach_id")) == [3, 2]
    expect intervals("beach_id=2") == `[{"years":3,"returns":2}]`
  })
}

test "a database from before corrections opens as it was, and its sightings can be corrected" {
  rows: Sql = """
    insert into beach (name, coast, latitude, longitude)
    values ('Tortuguero', 'caribbean', 10.54, -83.5);
    insert into sighting (beach_id, nested_on, tags, flippers, reported_by) values
      (1, '2010-07-01', '\{S1,S2}', '\{front_left,front_right}', 1),
      (1, '2013-07-01', '\{S1,S2}', '\{front_right,front_left}', 1),
      (1, '2016-07-01', '\{S1,S2}', '\{front_left,front_right}', 1),
      (1, '2010-07-01', '\{T1}', '\{front_left}', 1);
    update sighting
    set set_aside_by = 1, set_aside_at = '2020-01-01 00:00Z', set_aside_reason = 'misread'
    where id = 4
    """
  with_old_database(:before_corrections, [rows], () => {
    for at, (tags, year) in [("S1/S2", 2010), ("S2/S1", 2013), ("S1/S2", 2016), ("T1", 2010)] {
      shown = admin().get("/sightings/{at + 1}")
      expect shown.contains(
        as_shown(report_body(tags, "{year}-07-01")).trim_prefix(`{`).trim_suffix(`}`)
      )
      expect shown.json_at("corrections") == "[]"
    }

    expect listed_ids("is_set_aside=true") == [4]
    clear_swapped_sides()

    kill()
    start([])
    again = admin().post("/sightings", report_body("S2/S1", "2013-07-01"))
    expect again.status() == 200 and again.int_at("id") == 2
    expect again.json_at("corrections.0.was") == as_shown(report_body("S2/S1", "2013-07-01"))
  })
}

test "a wrong length is dropped, unless the biologist knows the true one" {
  with_beaches(ana => {
    for (day, shell_cm) in [("01", "100.0"), ("13", "90.0"), ("25", "100.5")] {
      report_all(ana, [report_body("L1", "2010-07-{day}", shell_cm: shell_cm)])
    }

    expect proposals_in(worklist_page()) == [(2, "length", report_body("L1", "2010-07-13"))]
    corrected =
      correct(admin(), 2, report_body("L1", "2010-07-13", shell_cm: each("100.0", "null")))
    expect corrected.json_at("corrections.0.was.shell_cm") == "90.0" and is_worklist_empty()
  })
}

test "a mistyped century is listed with no proposal" {
  with_beaches(ana => {
    report_all(ana, ["2020-07-01", "2023-07-01", "1926-07-01"].map(on => report_body("C1", on)))
    expect worklist_page().body == `{"items":[{"name":"C1","sighting_count":3,"proposals":[]}]}`
  })
}

test "an edit isn't proposed if it would make one sighting the same as another" {
  with_beaches(ana => {
    report_all(ana, [report_body("D1/D2", "2010-07-01"), report_body("D2/D1", "2010-07-01")])
    expect worklist_page().body == `{"items":[{"name":"D1","sighting_count":2,"proposals":[]}]}`
  })
}

test "an edit isn't proposed while a sighting outside the history owns its wording" {
  with_beaches(ana => {
    mended = report_body("S1/S2", "2013-07-01")
    report_all(ana, [
      report_body("S1/S2"),
      report_body("S2/S1", "2013-07-01"),
      report_body("Z1"),
      mended,
    ])
    other = (1, "sides", as_shown(report_body("S2/S1")))
    _ = set_aside(admin(), 4)
    expect proposals_in(worklist_page()) == [other]

    // It's still sighting 4's first wording.
    _ = correct(admin(), 4, report_body("Z2"))
    expect proposals_in(worklist_page()) == [other]

    // A later wording is only owned while it's the present one.
    _ = correct(admin(), 3, other.2)
    _ = set_aside(admin(), 3)
    expect proposals_in(worklist_page()) == []
    _ = correct(admin(), 3, report_body("Z3"))
    expect proposals_in(worklist_page()) == [other]
  })
}

test "a sighting's own first wording is proposed if a correction was the slip" {
  with_beaches(ana => {
    report_all(ana, ["2000-07-01", "2003-07-01", "2006-07-01"].map(on => report_body("S1", on)))
    _ = correct(admin(), 1, report_body("/S1"))
    expect proposals_in(worklist_page()) == [(1, "sides", report_body("S1"))]
  })
}

test "an edit isn't proposed if its date would be refused" {
  rows: Sql = """
    insert into beach (name, coast, latitude, longitude) values ('Gandoca', 'caribbean', 9.59, -82.6);
    insert into sighting (beach_id, nested_on, tags, flippers, reported_by) values
      (1, '2000-07-01', array['F1'], array['front_left'], 1),
      (1, '2030-07-01', array['F1'], array['front_right'], 1)
    """
  with_rows([rows], () => {
    expect proposals_in(worklist_page()) == [(1, "sides", report_body("/F1"))]
  })
}

test "a history of 200 sightings has proposals, and one of 201 can only be corrected by hand" {
  with_beaches(ana => {
    first = time.Date.parse("2010-01-01") else panic("that's a date")
    nights = List.filled_by(200, at => "{first.plus_days(at) else panic("that's a date")}")
    reports = nights.map(on => report_body(if on == nights[199] { "/Z1" } else { "Z1" }, on))
    expect send_batch(admin(), reports).int_at("added") == 200
    expect proposals_in(worklist_page()) == [(200, "sides", report_body("Z1", nights[199]))]

    report_all(ana, [report_body("Z1", "2011-01-01")])
    expect worklist_page().body == `{"items":[{"name":"Z1","sighting_count":201,"proposals":null}]}`
    expect correct(admin(), 200, report_body("Z1", nights[199])).status() == 200
    expect is_worklist_empty()
  })
}

test "the worklist has the flagged turtles by name, in pages" {
  with_beaches(ana => {
    for tag in ["D1", "B1", "A1"] { report_all(ana, [report_body(tag), report_body("/{tag}")]) }
    report_all(ana, [report_body("C1"), report_body("E1")])
    first = worklist_page("limit=2")
    second = worklist_page("limit=2&after={first.text_at("next")}")
    expect names(first) == ["A1", "B1"] and names(second) == ["D1"]
    expect not second.body.contains("next") and not worklist_page("limit=3").body.contains("next")
    for query in ["limit=0", "limit=10001", "after=%3F"] {
      expect worklist_page(query).status() == 400
    }
  })
}
