// Moving one beach's sightings to another. waiting.tests has the changes that wait for a move.
import json
import random
import sql
import tasks
import server/scenarios { anonymous, becomes_true, checkpoint, kill, start, wait }
import ../main { with_rows }
import ./helpers/replies {
  ShownSighting, ShownWording, copies_in, females, has_moved, intervals, is_already_reported,
  listed_ids, names,
}
import ./helpers/requests {
  add_account, admin, correct, move_sightings, move_stalled_by, report_all, report_body, restore,
  send_batch, set_aside,
}
import ./helpers/rows { hold_lock, refusal_of, set_aside_by, stored_rows }
import ./helpers/surveys { report_in_2010, report_split_beach, with_gandoca_twice }

with main

test "a move brings a beach's counts together, and each moved sighting says where it was" {
  with_gandoca_twice(ana => {
    report_split_beach(ana)
    expect intervals("beach_id=2") == "[]"
    expect has_moved(move_sightings(admin(), 3, 2), 2)
    expect listed_ids("beach_id=2") == [1, 2, 3] and listed_ids("beach_id=3") == []

    moved = ana.get("/sightings/2")
    expect moved.json_at("shell_cm") == "101.5" and moved.int_at("reported_by") == 2
    expect moved.int_at("corrections.size") == 1 and moved.int_at("corrections.0.by") == 1
    expect moved.text_at("corrections.0.reason") == "entered twice"
    expect moved.text_at("corrections.0.at").starts_with("2027-03-01T09:00")
    expect moved.json_at("corrections.0.was") == report_body("A1", "2013-07-01", 3, "101.5")
    for id in [1, 4] {
      expect ana.get("/sightings/{id}").json_at("corrections") == "[]"
    }

    expect females("beach_id=2") == [(2010, 1), (2013, 2)]
    expect intervals("beach_id=2") == `[{"years":3,"returns":1}]`
  })
}

test "an emptied beach has nothing more to move, is still listed, and still takes reports" {
  with_gandoca_twice(ana => {
    report_split_beach(ana)
    beaches = ana.get("/beaches").body
    _ = move_sightings(admin(), 3, 2)
    before = stored_rows()
    expect has_moved(move_sightings(admin(), 3, 2), 0) and stored_rows() == before
    expect ana.get("/beaches").body == beaches

    again = ana.post("/sightings", report_body("B1", "2013-07-05", 3))
    expect again.status() == 200 and again.int_at("id") == 3 and again.int_at("beach_id") == 2
    report_all(ana, [report_body("D1", "2014-07-01", 3)])
  })
}

test "a sighting that's set aside moves in its present wording, and stays set aside" {
  with_gandoca_twice(ana => {
    report_all(ana, [report_body("E1", "2010-07-01", 3)])
    _ = correct(admin(), 1, report_body("E1", "2011-07-01", 3))
    decided = set_aside(admin(), 1)
    wait(1m)
    expect has_moved(move_sightings(add_account("bea", :biologist), 3, 2), 1)

    moved = ana.get("/sightings/1")
    expect moved.int_at("beach_id") == 2 and moved.text_at("nested_on") == "2011-07-01"
    expect moved.json_at("set_aside") == decided.json_at("set_aside")
    expect moved.int_at("corrections.size") == 2 and moved.int_at("corrections.1.by") == 3
    expect moved.json_at("corrections.0") == decided.json_at("corrections.0")
    expect moved.json_at("corrections.1.was") == report_body("E1", "2011-07-01", 3)
    expect females() == []

    _ = restore(admin(), 1)
    expect females("beach_id=2") == [(2011, 1)]
  })
}

test "a move to a distant beach clears one flag and raises another" {
  with_gandoca_twice(ana => {
    for (tag, beach_id, year) in [("F1", 1, 2013), ("G1", 2, 2012)] {
      report_all(ana, [
        report_body(tag, "2010-07-01", beach_id),
        report_body(tag, "2010-07-02", 3),
        report_body(tag, "{year}-07-01", beach_id),
      ])
    }

    expect names(admin().get("/turtles?is_flagged=true")) == ["F1"]
    expect intervals() == `[{"years":2,"returns":1}]`

    expect has_moved(move_sightings(admin(), 3, 1), 2)
    expect names(admin().get("/turtles?is_flagged=true")) == ["G1"]
    expect admin().get("/turtles/G1/conflicts").json_at("conflicts.0.reasons")
      == `["distant_beaches"]`
    expect intervals() == `[{"years":3,"returns":1}]`
  })
}

test "a move that's refused changes nothing" {
  with_gandoca_twice(ana => {
    report_all(ana, [report_body("H1", "2010-07-01", 3)])
    before = stored_rows()
    for to in [2, 99] { expect move_sightings(admin(), 99, to).status() == 404 }
    for (field, refused) in [
      ("to_beach_id", move_sightings(admin(), 3, 99)),
      ("to_beach_id", move_sightings(admin(), 3, 3)),
      ("to_beach_id", admin().post("/beaches/3/move-sightings", `{"reason":"entered twice"}`)),
      ("reason", admin().post("/beaches/3/move-sightings", `{"to_beach_id":2}`)),
      ("reason", move_sightings(admin(), 3, 2, " ")),
      ("reason", move_sightings(admin(), 3, 2, "x".repeat(1001))),
      ("reason", move_sightings(admin(), 1, 2, "a\0")),
    ] {
      expect refused.status() == 400 and refused.contains(field)
    }

    expect move_sightings(ana, 3, 2).status() == 403
    expect move_sightings(anonymous(), 3, 2).status() == 401
    expect stored_rows() == before
  })
}

test "moving them back takes along the other beach's own sightings" {
  with_gandoca_twice(ana => {
    report_split_beach(ana)
    _ = move_sightings(admin(), 3, 2)
    expect has_moved(move_sightings(admin(), 2, 3), 3) and listed_ids("beach_id=3") == [1, 2, 3]
    expect [1, 2, 3].map(id => ana.get("/sightings/{id}").int_at("corrections.size")) == [1, 2, 2]
  })
}

// ## Copies

test "a move is refused whole while an accepted sighting is a copy" {
  with_gandoca_twice(ana => {
    report_all(
      ana,
      [("A1", 3), ("B1", 3), ("C1", 3), ("B1", 2)].map(
        ((tag, beach_id)) => report_body(tag, beach_id: beach_id)
      ),
    )

    match each("both count", "the other is set aside", "the other is corrected") {
      "the other is set aside" => expect set_aside(admin(), 4).status() == 200
      "the other is corrected" => expect correct(admin(), 4, report_body("B2")).status() == 200
      else => {}
    }

    before = stored_rows()
    refused = move_sightings(admin(), 3, 2)
    expect is_already_reported(refused) and stored_rows() == before
    expect refused.text_at("error")
      == "Another sighting owns the wording that sighting 2 would have."

    expect correct(admin(), 2, report_body("B1COPY", beach_id: 3)).status() == 200
    expect has_moved(move_sightings(admin(), 3, 2), 3)
  })
}

test "a move lists the accepted copies, and leaves behind those that are set aside" {
  with_gandoca_twice(ana => {
    report_in_2010(ana, [("A1", 2), ("A1", 3), ("B1", 3), ("C1", 2), ("C1", 3), ("D1", 3)])
    for id in [1, 6] { _ = set_aside(admin(), id) }
    before = stored_rows()
    expect copies_in(move_sightings(admin(), 3, 2)) == [(2, 1, true), (5, 4, false)]
    expect stored_rows() == before

    fifth = set_aside(admin(), 5)
    expect move_sightings(admin(), 3, 2).json_at("copies")
      == `[{"sighting_id":2,"owner_id":1,"owner_is_set_aside":true}]`

    _ = restore(admin(), 1)
    second = set_aside(admin(), 2)
    expect move_sightings(admin(), 3, 2).body == `{"moved":2,"left_behind":2}`
    expect listed_ids("beach_id=2") == [1, 3, 4, 6] and listed_ids("is_set_aside=true") == [2, 5, 6]
    expect ana.get("/sightings?beach_id=3").json_at("items") == "[{second.body},{fifth.body}]"
    expect females("beach_id=2") == [(2010, 3)] and females("beach_id=3") == []

    expect move_sightings(admin(), 3, 2).body == `{"moved":0,"left_behind":2}`
    again = ana.post("/sightings", report_body("A1", "2010-07-01", 3))
    expect again.status() == 200 and again.int_at("id") == 2
  })
}

test "a sighting is a copy if another's first wording is in its way, but not if its own is" {
  with_gandoca_twice(ana => {
    report_in_2010(ana, [("E1", 2), ("E1", 3), ("F1", 2)])
    _ = correct(admin(), 1, report_body("E7", "2010-07-01", 2))
    _ = correct(admin(), 3, report_body("F1", "2010-07-01", 3))
    expect copies_in(move_sightings(admin(), 3, 2)) == [(2, 1, false)]

    _ = set_aside(admin(), 2)
    expect move_sightings(admin(), 3, 2).body == `{"moved":1,"left_behind":1}`
    expect listed_ids("beach_id=2") == [1, 3]
  })
}

test "a move lists the first 1,000 accepted copies, and counts all that it leaves behind" {
  rows: Sql = """
    insert into beach (name, coast, latitude, longitude)
    select unnest(array['Tortuguero', 'Gandoca', 'Playa Gandoca']), 'caribbean', 9.59, -82.6;
    insert into sighting (beach_id, nested_on, tags, flippers, reported_by)
    select beach_id, '2000-07-01', array['A' || number], array['front_left'], 1
    from generate_series(2, 3) beach_id, generate_series(1, 1002) number order by beach_id, number
    """
  with_rows([rows], () => {
    _ = set_aside(admin(), 1003)
    expect copies_in(move_sightings(admin(), 3, 2))
      == List.filled_by(1000, at => (1004 + at, 2 + at, false))

    expect refusal_of("{set_aside_by} 1 where beach_id = 3") is none
    expect has_moved(move_sightings(admin(), 3, 2), 0, left_behind: 1002)
  })
}

// ## Races and crashes

test "a report is taken while its beach is being moved, and stays there" {
  with_gandoca_twice(ana => {
    report_split_beach(ana)
    reply =
      move_stalled_by(() => report_all(ana.with_timeout(100ms), [report_body("D1", beach_id: 3)]))
    expect has_moved(reply, 2) and listed_ids("beach_id=3") == [5]
    expect ana.get("/sightings/5").json_at("corrections") == "[]"
  })
}

test "a report that makes a copy during a move is noticed as an earlier one would be" {
  with_gandoca_twice(ana => {
    report_split_beach(ana)
    is_set_aside = each(false, true)
    if is_set_aside { _ = set_aside(admin(), 3) }

    // The move has looked for copies by the time that it waits to add its entries.
    replies = tasks.map_index(3, i => {
      wait(100ms * i)
      match i {
        0 => hold_lock("lock table correction in share mode", 1s)
        1 => return some(move_sightings(admin(), 3, 2))
        else => report_all(ana, [report_body("B1", "2013-07-05", 2)])
      }

      none
    })

    reply = replies[1] else panic("that's the move")
    expect if is_set_aside { has_moved(reply, 1, 1) } else { copies_in(reply) == [(3, 5, false)] }
    expect listed_ids("beach_id=3") == if is_set_aside { [3] } else { [2, 3] }
    expect ana.get("/sightings/2").int_at("corrections.size") == if is_set_aside { 1 } else { 0 }
    expect ana.get("/sightings/3").json_at("corrections") == "[]"
  })
}

test "a move that's cut short by a crash changes nothing" {
  with_gandoca_twice(ana => {
    report_split_beach(ana)
    before = stored_rows()
    expect move_stalled_by(() => kill()).end is not :status(_)
    start([])
    expect stored_rows() == before
    expect has_moved(move_sightings(admin(), 3, 2), 2)
  })
}

test "whatever goes wrong, a move is done whole or not at all, and a retry adds no second entry" {
  with_gandoca_twice(ana => {
    report_split_beach(ana)
    before = stored_rows()
    first = simulate(() => move_sightings(admin(), 3, 2))
    expect becomes_true(5m, () => ana.get("/sightings").end is :status(200))
    is_done = stored_rows() != before
    expect listed_ids("beach_id=3") == if is_done { [] } else { [2, 3] }
    if first.end is :status(200) { expect is_done }

    expect has_moved(move_sightings(admin(), 3, 2), if is_done { 0 } else { 2 })
    expect [2, 3].all(id => ana.get("/sightings/{id}").int_at("corrections.size") == 1)
  })
}

// Each entry in a sighting's corrections, with the wording that it led to.
data ShownChange { reason: Text, was: ShownWording, became: ShownWording }

fn ShownSighting.changes(self) -> List<ShownChange> {
  present = ShownWording { beach_id: @beach_id, tags: @tags }
  List.filled_by(@corrections.size, at => ShownChange {
    reason: @corrections[at].reason,
    was: @corrections[at].was,
    became: @corrections.get(at + 1)?.was else present,
  })
}

test "of moves, reports and corrections sent at once, each leaves just its own entries" (
  seed: Int,
) {
  set_time_limit(5m)
  var rng = random.new(seed)
  requests = List.filled_by(8, _ => (rng.below(6), 1 + rng.below(3), "A{rng.below(8)}"))
  with_gandoca_twice(ana => {
    report_all(ana, List.filled_by(4, at => report_body("A{at}", beach_id: at % 3 + 1)))
    since = checkpoint()
    replies = tasks.map_index(requests.size, i => match requests[i] {
      (0, beach_id, tag) => ana.post("/sightings", report_body(tag, beach_id: beach_id))
      (1, beach_id, tag) =>
        send_batch(admin(), [tag, "B1"].map(it => report_body(it, beach_id: beach_id)))
      (2, id, tag) => correct(admin(), id, report_body(tag, beach_id: 3), "request {i}")
      (3, id, _) => set_aside(admin(), id)
      (kind, from, _) => move_sightings(admin(), from, (from + kind - 4) % 3 + 1, "request {i}")
    })

    expect not since.was_logged("deadlock")
    stored = json.decode<List<ShownSighting>>(ana.get("/sightings").json_at("items"))
    for one in stored {
      present = ShownWording { beach_id: one.beach_id, tags: one.tags }
      for owned in [one.corrections.first()?.was else present, present] {
        again = ana.post("/sightings", report_body(owned.tags[0].tag, beach_id: owned.beach_id))
        expect again.int_at("id") == one.id
      }
    }

    for i, (kind, from, tag) in requests {
      made = stored.flat_map(one => one.changes()).filter(it => it.reason == "request {i}")
      if replies[i].status() is not 200 | 201 {
        expect kind is 2 | 4 | 5 and is_already_reported(replies[i]) and made.is_empty()
      } else if kind == 2 {
        expect made.all(it => it.became.beach_id == 3 and it.became.tags[0].tag == tag)
      } else if kind == 3 {
        expect listed_ids("is_set_aside=true").has(from)
      } else if kind >= 4 {
        left_behind = replies[i].int_at("left_behind")
        expect has_moved(replies[i], made.size, left_behind)
        expect left_behind <= listed_ids("is_set_aside=true").size
        for change in made {
          expect change.was.beach_id == from and change.became.tags == change.was.tags
          expect change.became.beach_id == (from + kind - 4) % 3 + 1
        }
      }
    }
  })
}
