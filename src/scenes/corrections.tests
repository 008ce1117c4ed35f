// Correcting a sighting, and who owns each of its wordings.
import json
import random
import sql
import tasks
import server/scenarios { anonymous, becomes_true, checkpoint }
import ../main
import ./helpers/replies {
  ShownSighting, intervals, is_already_reported, is_flagged, listed_ids, names, sighting_ids,
}
import ./helpers/requests {
  admin, correct, report_all, report_body, restore, send_batch, send_report, set_aside,
}
import ./helpers/rows { refusal_of, stored_rows }
import ./helpers/surveys { as_in_logbook, as_misread, report_wrong_digit, with_beaches }

with main

test "a corrected sighting keeps its id and its reporter, and only its present wording counts" {
  with_beaches(ana => {
    report_wrong_digit(ana)
    corrected = correct(admin(), 3, as_in_logbook(), "logbook has A12")
    expect corrected.status() == 200
    expect corrected.int_at("id") == 3 and corrected.int_at("reported_by") == 2
    expect corrected.int_at("corrections.size") == 1 and corrected.int_at("corrections.0.by") == 1
    expect corrected.text_at("corrections.0.reason") == "logbook has A12"
    expect corrected.json_at("corrections.0.was") == as_misread()
    expect corrected.text_at("corrections.0.at").starts_with("2027-03-01T09:00")

    expect names(admin().get("/turtles?is_flagged=false")) == ["A11", "A21"]
    expect sighting_ids(ana.get("/turtles/A22")) == [2]
    expect intervals() == `[{"years":3,"returns":1}]`
    expect listed_ids("tag=A22") == [2] and listed_ids("tag=A12") == [1, 3]
    expect ana.get("/sightings/3").body == corrected.body
    expect ana.get("/sightings").json_at("items.2") == corrected.body
  })
}

test "a sighting owns its first wording and its present one, and none between" {
  with_beaches(ana => {
    report_wrong_digit(ana)
    corrected = correct(admin(), 3, as_in_logbook())
    for again in [correct(admin(), 3, as_in_logbook()), ana.post("/sightings", as_misread())] {
      expect again.status() == 200 and again.body == corrected.body
    }

    expect send_batch(admin(), [as_misread(), as_in_logbook()]).body == `{"ids":[3,3],"added":0}`
    for owned in [as_misread(), as_in_logbook()] {
      expect is_already_reported(correct(admin(), 2, owned))
    }

    undone = correct(admin(), 3, as_misread())
    expect undone.status() == 200 and undone.int_at("corrections.size") == 2
    expect undone.json_at("corrections.0") == corrected.json_at("corrections.0")
    expect undone.json_at("corrections.1.was") == as_in_logbook()
    expect is_flagged("A22") and listed_ids("tag=A22") == [2, 3]
    expect ana.post("/sightings", as_in_logbook()).status() == 201
  })
}

test "a sighting that's set aside can be corrected, and stays set aside" {
  with_beaches(ana => {
    report_all(ana, ["2020-07-01", "2023-07-01", "1926-07-01"].map(on => report_body("C1", on)))
    decided = set_aside(admin(), 3)
    corrected = correct(admin(), 3, report_body("C1", "2026-07-01", beach_id: 2))
    expect corrected.json_at("set_aside") == decided.json_at("set_aside")
    expect intervals() == `[{"years":3,"returns":1}]`

    expect restore(admin(), 3).json_at("corrections") == corrected.json_at("corrections")
    expect intervals() == `[{"years":3,"returns":2}]`
    expect intervals("beach_id=2") == `[{"years":3,"returns":1}]`
    expect admin().get("/statistics/females").int_at("seasons.0.season") == 2020
    expect listed_ids("beach_id=2") == [3]
    expect set_aside(admin(), 3).json_at("corrections") == corrected.json_at("corrections")
  })
}

test "a correction that's refused changes nothing" {
  with_beaches(ana => {
    report_all(ana, [report_body("D1/D2", "2010-07-01"), report_body("D2/D1", "2010-07-01")])
    _ = set_aside(admin(), 1)
    before = stored_rows()
    expect is_already_reported(correct(admin(), 2, report_body("D1/D2", "2010-07-01")))
    for (field, refused) in [
      ("reason", correct(admin(), 2, report_body("D3"), " ")),
      ("reason", correct(admin(), 2, report_body("D3"), "x".repeat(1001))),
      ("reason", correct(admin(), 2, report_body("D2/D1", "2010-07-01"), "a\0")),
      ("report.nested_on", correct(admin(), 2, report_body("D3", "2027-03-02"))),
      ("report.beach_id", correct(admin(), 2, report_body("D3", beach_id: 3))),
      ("report.tags", correct(admin(), 2, report_body(""))),
      ("report.tags", correct(admin(), 2, report_body("D3/d-3"))),
    ] {
      expect refused.status() == 400 and refused.contains(field)
    }

    expect correct(admin(), 99, report_body("D3")).status() == 404
    expect correct(ana, 2, report_body("D3")).status() == 403
    expect correct(anonymous(), 2, report_body("D3")).status() == 401
    expect stored_rows() == before
    for id in [1, 2] {
      expect ana.get("/sightings/{id}").json_at("corrections") == "[]"
    }
  })
}

const correction_by: Sql = """
  insert into correction (sighting_id, corrected_at, reason, was, corrected_by)
  select id, now(), 'by hand', wording_of(sighting),
  """

test "the database won't lose or rewrite a correction, or change a wording without one" {
  with_beaches(ana => {
    _ = send_report(ana, "A1")
    for tag in ["A2", "A1"] { expect correct(admin(), 1, report_body(tag)).status() == 200 }
    before = stored_rows()
    statements: List<(Str, Sql)> = [
      ("correction_is_kept", "delete from correction"),
      ("correction_is_final", "update correction set reason = 'another'"),
      ("biologist_corrects", "{correction_by} 2 from sighting"),
      ("report_is_final", "update sighting set shell_cm = 100"),
      (
        "no_tag_twice",
        """
          with kept as ({correction_by} 1 from sighting)
          update sighting set tags = tags || tags, flippers = flippers || flippers
          """,
      ),
    ]
    for (rule, statement) in statements { expect (refusal_of(statement) else "").contains(rule) }

    expect stored_rows() == before
    expect refusal_of(
      "with kept as ({correction_by} 1 from sighting) update sighting set shell_cm = 100"
    ) is none
  })
}

test "a retry adds one correction, whatever went wrong with the first try" {
  with_beaches(ana => {
    _ = send_report(ana, "A1")
    _ = simulate(() => correct(admin(), 1, report_body("A2")))
    expect becomes_true(5m, () => ana.get("/sightings").end is :status(200))
    again = correct(admin(), 1, report_body("A2"))
    expect again.int_at("corrections.size") == 1
    expect again.json_at("corrections.0.was") == report_body("A1")
  })
}

fn ShownSighting.wordings(self) -> List<Text> {
  @corrections.map(it => "{it.was.tags[0].tag}") + ["{@tags[0].tag}"]
}

test "of reports, batches and corrections sent at once, none is lost and none shares a wording" (
  seed: Int,
) {
  set_time_limit(5m)
  var rng = random.new(seed)
  requests = List.filled_by(8, _ => (rng.below(5), "A{rng.below(5)}", "A{rng.below(5)}"))
  with_beaches(ana => {
    report_all(ana, [report_body("A0"), report_body("B0"), report_body("C0")])
    _ = correct(admin(), 1, report_body("A1"), "before")
    since = checkpoint()
    replies = tasks.map_index(requests.size, i => match requests[i] {
      (0, tag, _) => ana.post("/sightings", report_body(tag))
      (4, tag, other) => send_batch(admin(), [report_body(tag), report_body(other)])
      (id, tag, _) => correct(admin(), id, report_body(tag), "request {i}")
    })

    expect not since.was_logged("deadlock")
    stored = json.decode<List<ShownSighting>>(ana.get("/sightings").json_at("items"))
    for one in stored {
      for owned in [one.wordings()[0], "{one.tags[0].tag}"] {
        expect ana.post("/sightings", report_body(owned)).int_at("id") == one.id
      }
    }

    for i, (id, tag, _) in requests {
      reply = replies[i]
      if id is 0 | 4 {
        expect reply.status() is 200 | 201
      } else if reply.status() == 200 {
        answered = json.decode<ShownSighting>(reply.body)
        expect answered.tags[0].tag == tag
        expect stored[id - 1].wordings()[..=answered.corrections.size] == answered.wordings()
      } else {
        expect is_already_reported(reply)
        expect stored[id - 1].corrections.all(it => it.reason != "request {i}")
      }
    }
  })
}
