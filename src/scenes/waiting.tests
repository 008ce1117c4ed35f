// Changes that wait for a turn or a lock, and the requests that have to go on meanwhile.
import json
import sql
import tasks
import server/scenarios { Reply, TestClient, wait }
import ../main
import ./helpers/replies { has_moved, listed_ids }
import ./helpers/requests {
  add_account, admin, ask_for_token, beach_named, correct, move_sightings, move_stalled_by,
  report_body, restore, send_batch, send_report, set_aside,
}
import ./helpers/rows { hold_lock, refusal_of, stored_rows }
import ./helpers/surveys { report_split_beach, with_beaches, with_gandoca_twice }

with main

// Each way in which a change can need something that a move has locked.
type Blocked =
  | move
  | batch
  | set_aside
  | restore
  | correction
  | correction_to_new_wording
  | report_of_new_wording
  | rename_of_beach
  | token_of_mover

fn Blocked.send(self, client: TestClient, number: Int) -> Reply {
  match self {
    :move => move_sightings(client, 3, 2)
    :batch => send_batch(client, [report_body("W{number}")])
    :set_aside => set_aside(client, 2)
    :restore => restore(client, 2)
    :correction => correct(client, 3, report_body("W{number}"))
    :correction_to_new_wording => correct(client, 1, report_body("B1", "2013-07-05", 2))
    :report_of_new_wording => client.post("/sightings", report_body("B1", "2013-07-05", 2))
    :rename_of_beach => client.put("/beaches/2", beach_named("Gandoca {number}"))
    :token_of_mover => ask_for_token(client, 3)
  }
}

fn expect_quick_answers(patrol: TestClient) {
  hurried = patrol.with_timeout(500ms)
  expect hurried.post("/sightings", report_body("N1")).end is :status(201)
  for path in ["/beaches", "/turtles/C1"] { expect hurried.get(path).end is :status(200) }
}

// ## Taking turns

test "two opposite moves take turns, and don't swap their sightings" {
  with_gandoca_twice(ana => {
    report_split_beach(ana)
    reply = move_stalled_by(() => expect has_moved(move_sightings(admin(), 2, 3), 3))
    expect has_moved(reply, 2) and listed_ids("beach_id=3") == [1, 2, 3]
  })
}

test "a move that waited for its turn is dated when it got it" {
  with_gandoca_twice(ana => {
    report_split_beach(ana)
    _ = move_stalled_by(() => expect has_moved(move_sightings(admin(), 1, 3), 1))
    expect ana.get("/sightings/4").text_at("corrections.0.at").starts_with("2027-03-01T09:00:01")
  })
}

test "a move isn't begun if its token was replaced while it waited for its turn" {
  with_gandoca_twice(ana => {
    report_split_beach(ana)
    bea = add_account("bea", :biologist)
    _ = move_stalled_by(() => {
      statuses = tasks.map_index(2, i => {
        wait(100ms * i)
        if i == 0 { move_sightings(bea, 1, 3).status() } else { ask_for_token(admin(), 3).status() }
      })

      expect statuses == [401, 201]
    })

    expect listed_ids("beach_id=1") == [4]
  })
}

test "a batch that waits 30 seconds for a move is refused, and the move goes on" {
  with_gandoca_twice(ana => {
    report_split_beach(ana)
    patient = admin().with_timeout(1m)
    reply =
      move_stalled_by(() => expect send_batch(patient, [report_body("D1")]).status() == 503, 40s)
    expect has_moved(reply, 2) and listed_ids("tag=D1") == []
  })
}

// Batches wait for each other just as they do for a move.
test "batches that wait for a slow one don't hold up the patrols, and are done in turn" {
  with_gandoca_twice(ana => {
    report_split_beach(ana)
    tasks.each_index(22, i => {
      wait(10ms * i)
      match i {
        0 => hold_lock("select from beach where id = 2 for update", 2s)
        21 => expect_quick_answers(ana)
        else => expect send_batch(admin(), [report_body("W{i}", beach_id: 2)]).int_at("added") == 1
      }
    })

    expect List.filled_by(20, at => listed_ids("tag=W{at + 1}")[0]).is_sorted()
  })
}

test "a batch and a move wait for one that another copy of the server is running" {
  with_gandoca_twice(ana => {
    report_split_beach(ana)
    before = stored_rows()
    is_batch = each(true, false)
    tasks.each_index(3, i => {
      wait(300ms * i)
      match i {
        0 => hold_lock("select pg_advisory_xact_lock(1)", 1s)
        1 => expect (if is_batch { Blocked.batch } else { :move }).send(admin(), 0).status() == 200
        else => expect stored_rows() == before
      }
    })
  })
}

// ## Meeting a lock

test "a correction waits for a move of its sighting, and keeps the wording that the move gave" {
  with_gandoca_twice(ana => {
    report_split_beach(ana)
    reply = move_stalled_by(() => expect correct(admin(), 3, report_body("B2")).status() == 200)
    expect has_moved(reply, 2) and listed_ids("beach_id=1") == [3, 4]
    expect [0, 1].map(at => ana.get("/sightings/3").json_at("corrections.{at}.was"))
      == [3, 2].map(beach_id => report_body("B1", "2013-07-05", beach_id))
  })
}

test "a move waits for a correction that's under way, and leaves the sighting where that put it" {
  with_gandoca_twice(ana => {
    report_split_beach(ana)

    // No lock can stall the route's own, so this does what that would, and is slow to commit.
    correction: Sql = """
      with entry as (
        insert into correction (sighting_id, corrected_by, corrected_at, reason, was)
        select id, 1, now(), 'misread', wording_of(sighting) from sighting where id = 3)
      update sighting set beach_id = 1, tags = array['B2'] where id = 3
      """
    tasks.each_index(2, i => {
      wait(200ms * i)
      if i == 0 {
        hold_lock(correction, 1s)
      } else {
        expect has_moved(move_sightings(admin(), 3, 2), 1)
      }
    })

    expect listed_ids("beach_id=1") == [3, 4]
    expect ana.get("/sightings/3").int_at("corrections.size") == 1
  })
}

test "a change that waits 30 seconds for a move is refused, and is never made" {
  with_gandoca_twice(ana => {
    report_split_beach(ana)
    patient = admin().with_timeout(1m)
    reply =
      move_stalled_by(() => expect correct(patient, 3, report_body("B2")).status() == 503, 40s)
    wait(1m)
    expect has_moved(reply, 2) and listed_ids("tag=B2") == []
    expect ana.get("/sightings/3").int_at("corrections.size") == 1
  })
}

// Changes by one biologist take turns to check the database's rules, as do those to one sighting.
test "a change that meets a lock as its rules are checked is tried again, and made once" {
  with_gandoca_twice(ana => {
    report_split_beach(ana)
    tasks.each_index(3, i => {
      wait(200ms * i)
      match i {
        0 => hold_lock("lock table st_rule_turns", 1s)
        1 => expect correct(admin(), 3, report_body("B2")).int_at("corrections.size") == 1
        else => expect set_aside(admin(), 4).status() == 200
      }
    })
  })
}

test "a change is tried again if Postgres reports its wait for a lock as canceled" {
  with_gandoca_twice(ana => {
    statements: List<Sql> = [
      "create sequence tries",
      """
        create function cancel_once() returns trigger language plpgsql as $$
          begin
            if nextval('tries') = 1 then raise query_canceled; end if;
            return new;
          end $$
        """,
      "create trigger cancel_once before insert on sighting for each row execute function cancel_once()",
    ]
    for statement in statements { expect refusal_of(statement) is none }
    expect send_report(ana, "A1").status() == 201 and listed_ids("").size == 1
  })
}

// ## Leaving room for others

// Sends `count` requests during a move of sightings 2 and 3 by account 3, and gives up on each
// after 2 seconds. The patrols' requests then have to be answered at once.
fn expect_patrols_go_on(patrol: TestClient, count: Size, send: fn(TestClient, Int)) {
  reply = move_stalled_by(stall: 5s, by: add_account("bea", :biologist), meanwhile: () => {
    tasks.each_index(count, i => send(admin().with_timeout(2s), i))
    expect_quick_answers(patrol)
  })

  expect has_moved(reply, 2)
}

test "the patrols go on while 50 repeats, batches or settings aside wait for a move" {
  set_time_limit(5m)
  kinds = each("repeats", "batches", "settings aside", "a mix")
  with_gandoca_twice(ana => {
    report_split_beach(ana)
    expect_patrols_go_on(ana, 50, (client, i) => {
      _ = match if kinds == "a mix" {
        ["repeats", "batches", "settings aside"][i % 3]
      } else {
        kinds
      } {
        "repeats" => move_sightings(client, 3, 2)
        "batches" => send_batch(client, [report_body("W{i}")])
        else => set_aside(client, 2 + i % 2)
      }
    })
  })
}

test "no kind of change that waits for a move holds up the patrols" {
  set_time_limit(5m)
  kind = each(Blocked.all)
  with_gandoca_twice(ana => {
    report_split_beach(ana)
    expect_patrols_go_on(ana, 20, (client, i) => _ = kind.send(client, i))
  })
}

// The server runs 512 requests at once. Each of these leaves a tag of its own, if it's done.
test "of 600 changes that wait for a move, none holds up others, and each is done or gets 503" {
  set_time_limit(5m)
  kind = each(Blocked.batch, Blocked.correction)
  with_gandoca_twice(ana => {
    report_split_beach(ana)
    reply = move_stalled_by(() => {
      statuses = tasks.map_index(601, i => {
        if i < 600 { return kind.send(admin().with_timeout(1m), i).status() }
        wait(6s)  // A burst of 600 takes a few seconds on the simulated network.
        expect_quick_answers(ana)
        set_aside(admin().with_timeout(500ms), 4).status()
      })

      expect statuses[600] == 200 and statuses[..600].has(200)
      stored = json.encode(stored_rows())
      for i, status in statuses[..600] {
        expect status == if stored.contains("\{W{i}}") { 200 } else { 503 }
      }
    }, 8s)

    expect has_moved(reply, 2)
  })
}

// Whether a biologist can set a sighting aside while more of these reads are under way than the
// server has connections. No statement takes any of a test's time, so a lock stands in for one
// that's slow.
fn leaves_room_for_changes(client: TestClient, path: Str) -> Bool {
  answered = tasks.map_index(22, i => {
    if i == 0 {
      hold_lock("lock table beach", 1s)
      return true
    }

    wait(if i == 1 { 200ms } else { 100ms })
    reply = if i == 1 { set_aside(admin().with_timeout(500ms), 2) } else { client.get(path) }
    reply.end is :status(200)
  })

  expect answered[2..].all(it => it)
  answered[1]
}

test "no read that grows with the data holds up everyone's changes" {
  with_beaches(ana => {
    for tags in ["A1", "B1"] { _ = send_report(ana, tags) }
    expect leaves_room_for_changes(ana, "/turtles/A1")
    for path in [
      "/turtles", "/turtles/A1/conflicts", "/statistics/females", "/statistics/returns",
      "/worklist",
    ] {
      expect leaves_room_for_changes(admin(), path)
    }
  })
}
