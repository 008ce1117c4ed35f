// Recording sightings, one at a time and in batches.
import json
import random
import sql
import tasks
import server/scenarios { becomes_true, checkpoint }
import ../main { with_old_database }
import ./helpers/replies { females, intervals, is_bad_field, listed_ids, sighting_ids }
import ./helpers/requests {
  add_account, admin, report_all, report_body, send_batch, send_report, set_aside,
}
import ./helpers/surveys { with_beaches }

with main

test "a sighting is recorded with its tags respelled, and can be found again" {
  with_beaches(ana => {
    added = ana.post(
      "/sightings",
      """
        \{"beach_id": 2, "nested_on": "1998-07-14", "shell_cm": 101.5, "tags": [
          \{"tag": "z-9", "flipper": "rear_right"}, \{"tag": "a 1", "flipper": "front_left"}]}
        """,
    )
    expect added.status() == 201
    expect added.json_at("tags")
      == `[{"tag":"A1","flipper":"front_left"},{"tag":"Z9","flipper":"rear_right"}]`
    expect added.json_at("shell_cm") == "101.5" and added.text_at("nested_on") == "1998-07-14"
    expect added.int_at("beach_id") == 2 and added.int_at("reported_by") == 2
    expect ana.get("/sightings/1").body == added.body
    expect ana.get("/sightings/2").status() == 404

    _ = send_report(ana, "B1")
    expect ana.get("/sightings").int_at("items.size") == 2
    expect ana.get("/sightings?tag=z-9").json_at("items") == "[{added.body}]"
    expect ana.get("/sightings?beach_id=2").json_at("items") == "[{added.body}]"
    expect ana.get("/sightings?tag=%3F").status() == 400
  })
}

test "the filters on sightings work together and across pages, and an empty one is left out" {
  with_beaches(_ => {
    for at, (tag, beach_id) in [("A1", 2), ("A1", 1), ("A1", 2), ("B1", 2), ("A1", 2)] {
      report_all(admin(), [report_body(tag, "{2010 + at}-07-01", beach_id)])
    }

    _ = set_aside(admin(), 3)
    query = "beach_id=2&tag=a-1&is_set_aside=false&limit=1"
    expect listed_ids(query) == [1] and listed_ids("{query}&after=") == [1]

    rest = "{query}&after={admin().get("/sightings?{query}").text_at("next")}"
    expect listed_ids(rest) == [5] and not admin().get("/sightings?{rest}").body.contains("next")
    expect is_bad_field(admin().get("/sightings?beach_id=1&beach_id=2"), "beach_id")

    expect listed_ids("beach_id=") == [1, 2, 3, 4, 5]
    expect females("beach_id=") == females() and intervals("beach_id=") == intervals()
  })
}

// The clock starts on 2027-03-01.
test "a report that can't be right is refused, and says which field is wrong" {
  with_beaches(ana => {
    for (field, body) in [
      ("tags", report_body("")),
      ("tags", report_body("A1 a-1")),
      ("tag", report_body("A?1")),
      ("nested_on", report_body("A1", "2027-03-02")),
      ("nested_on", report_body("A1", "0199-07-01")),
      ("nested_on", report_body("A1", "2001-02-29")),
      ("beach_id", report_body("A1", beach_id: 3)),
      ("shell_cm", report_body("A1", shell_cm: "0")),
      ("shell_cm", report_body("A1", shell_cm: "1015")),
    ] {
      refused = ana.post("/sightings", body)
      expect refused.status() == 400 and refused.contains(field)
    }

    expect ana.get("/sightings").int_at("items.size") == 0
  })
}

test "the same report is one sighting, even if several people send it at once" {
  with_beaches(ana => {
    patrol = [ana, add_account("beto", :volunteer), admin()]
    replies = tasks.map_index(3, i => send_report(patrol[i], ["A1 A2", "a2 a1", "A-1 A-2"][i]))
    expect replies.map(reply => reply.status()).sorted() == [200, 200, 201]
    expect replies.all(reply => reply.body == replies[0].body)

    measured = send_report(ana, "A1 A2", shell_cm: "100")
    expect measured.status() == 201
    expect send_report(ana, "A1 A2", shell_cm: "100.0").body == measured.body
    expect ana.get("/sightings").int_at("items.size") == 2
  })
}

test "an old database's sightings own their wordings, with a length or without" {
  rows: Sql = """
    insert into beach (name, coast, latitude, longitude) values ('Gandoca', 'caribbean', 9.59, -82.6);
    insert into sighting (beach_id, nested_on, shell_cm, tags, flippers, reported_by) values
      (1, '2000-07-01', null, array['A1'], array['front_left'], 1),
      (1, '2000-07-01', 100, array['A1'], array['front_left'], 1)
    """
  with_old_database(:before_token_issuers, [rows], () => {
    for (shell_cm, id) in [("null", 1), ("100.0", 2)] {
      again = send_report(admin(), "A1", shell_cm: shell_cm)
      expect again.status() == 200 and again.int_at("id") == id
    }

    expect send_report(admin(), "A1", shell_cm: "100.1").status() == 201
  })
}

test "a retry records one sighting, whatever went wrong with the first try" {
  with_beaches(ana => {
    first = simulate(() => send_report(ana, "A1"))
    expect becomes_true(5m, () => ana.get("/sightings").end is :status(200))
    again = send_report(ana, "A1")
    expect again.status() is 200 | 201
    if first.end is :status(201) { expect again.status() == 200 and again.body == first.body }
    expect ana.get("/sightings").int_at("items.size") == 1
  })
}

test "a biologist loads a batch, which is recorded whole or not at all" {
  with_beaches(ana => {
    _ = send_report(ana, "B1")
    reports: List<Text> = [report_body("A1"), report_body("B1"), report_body("a1")]
    expect send_batch(ana, reports).status() == 403

    refused = send_batch(admin(), reports + [report_body("C1", beach_id: 3)])
    expect refused.status() == 400 and refused.contains("sightings[3].beach_id")
    expect ana.get("/sightings").int_at("items.size") == 1

    loaded = send_batch(admin(), reports)
    id = ana.get("/turtles/A1").int_at("sightings.0.id")
    expect loaded.json_at("ids") == "[{id},1,{id}]" and loaded.int_at("added") == 1
    expect send_batch(admin(), reports).int_at("added") == 0
  })
}

test "a batch has from 0 to 1,000 reports" {
  with_beaches(_ => {
    empty = send_batch(admin(), [])
    expect empty.status() == 200 and empty.body == `{"ids":[],"added":0}`

    reports = List.filled_by(1001, at => report_body("A{at}"))
    expect send_batch(admin(), reports).status() == 400 and listed_ids("") == []

    loaded = send_batch(admin(), reports[..1000])
    expect loaded.json_at("ids") == json.encode(List.filled_by(1000, at => at + 1))
    expect loaded.int_at("added") == 1000
  })
}

test "two batches with the same reports in opposite orders don't deadlock" {
  with_beaches(ana => {
    reports = List.filled_by(6, at => report_body("A{at}"))
    since = checkpoint()
    replies = tasks.map_index(
      2,
      i => send_batch(admin(), if i == 0 { reports } else { reports.reversed() }),
    )
    expect not since.was_logged("deadlock")
    expect replies.sum(reply => reply.int_at("added")) == 6
    expect ana.get("/sightings").int_at("items.size") == 6
  })
}

test "reports sent at once, in any batches and any order, are each recorded once" (seed: Int) {
  set_time_limit(5m)
  var rng = random.new(seed)
  logbooks = List.filled_by(4, _ => List.filled_by(1 + rng.below(6), _ => "A{rng.below(6)}"))
  with_beaches(ana => {
    since = checkpoint()
    ids = tasks.map_index(logbooks.size, i => {
      if logbooks[i] is [tag] { return [send_report(ana, tag).int_at("id")] }
      reply = send_batch(admin(), logbooks[i].map(tag => report_body(tag)))
      json.decode<List<Int>>(reply.json_at("ids"))
    })

    expect not since.was_logged("deadlock")
    for at, tags in logbooks {
      expect ids[at] == tags.flat_map(tag => sighting_ids(ana.get("/turtles/{tag}")))
    }
  })
}
