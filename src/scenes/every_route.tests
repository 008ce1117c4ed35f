// What has to hold of every route, whoever calls it.
import server/access_test { Customer }
import server/request_search
import server/scenarios { anonymous }
import server/test_db
import server/two_worlds
import ../main { with_server }
import ./helpers/replies { has_moved }
import ./helpers/requests {
  add_account, admin, beach_named, correct, move_sightings, report_body, sample_requests,
  send_batch, send_report, send_while_shut_out, set_aside, tortuguero, with_token,
}
import ./helpers/rows { stored_rows }
import ./helpers/surveys { report_misreading, with_beaches }

with main

test "nothing is shown without signing in, and a volunteer can't use a biologist's routes" {
  with_beaches(ana => {
    report_misreading(ana)
    for path in ["/beaches", "/sightings", "/sightings/1", "/turtles/A1"] {
      expect anonymous().get(path).status() == 401 and ana.get(path).status() == 200
    }

    for path in [
      "/turtles", "/turtles/A1/conflicts", "/statistics/females", "/statistics/returns",
      "/worklist",
    ] {
      expect anonymous().get(path).status() == 401 and ana.get(path).status() == 403
    }

    expect send_report(anonymous(), "A1").status() == 401
    expect with_token("stranger", "a guess").get("/sightings").status() == 401
  })
}

test "once a token has ended, no request that was begun with it reads or changes anything" {
  with_beaches(ana => {
    for tags in ["A1", "B1"] { _ = send_report(ana, tags) }
    _ = set_aside(admin(), 2)
    bea_id = admin().post("/accounts", `{"name":"bea","role":"biologist"}`).int_at("id")
    before = stored_rows()
    let_in = sample_requests().filter(((method, path, body)) => {
      bea = with_token("bea", admin().post("/accounts/{bea_id}/token", "").text_at("token"))
      send_while_shut_out(bea, bea_id, method, path, body).status() != 401
    })

    expect let_in.map(((method, path, _)) => "{method} {path}") == []
    expect stored_rows() == before
  })
}

fn set_up_patrol(name: Str) -> Customer {
  biologist = add_account("{name} the biologist", :biologist)
  volunteer = add_account("{name} the volunteer", :volunteer)
  beach_id = biologist.post("/beaches", tortuguero.replace("Tortuguero", name)).int_at("id")
  ids = ["90", "120", "91"].map(
    shell_cm => send_report(volunteer, name, "2000-07-01", beach_id, shell_cm).int_at("id")
  )
  expect set_aside(biologist, ids[2]).status() == 200
  expect send_batch(biologist, [report_body(name, "2003-07-01", beach_id)]).status() == 200
  retagged = report_body("{name} {name}2", "2000-07-01", beach_id, "120")
  expect correct(biologist, ids[1], retagged).status() == 200
  twin_id = biologist.post("/beaches", beach_named("Playa {name}")).int_at("id")
  expect send_report(volunteer, name, "2006-07-01", twin_id).status() == 201
  expect has_moved(move_sightings(biologist, twin_id, beach_id), 1)
  place = "2000-07-01.{ids[0]}"
  expect biologist.get("/turtles/{name}/conflicts?after={place}_{place}").status() == 200
  Customer {
    people: [biologist, volunteer],
    refused: [
      (volunteer, "POST PUT DELETE /* except /sightings"),
      (volunteer, "/accounts/*"),
      (volunteer, "/statistics/*"),
      (volunteer, "/worklist"),
      (volunteer, "/turtles/* except /turtles/:tag"),
    ],
    never_changes: [
      ([biologist], "select account::text from account where role <> 'volunteer'"),
      ([volunteer], "select account::text from account"),
      ([volunteer], "select beach::text from beach"),
      ([volunteer], "select correction::text from correction"),
      (
        [volunteer],
        "select sighting::text from sighting where (id <= {ids[2]} or set_aside_at is not null)",
      ),
    ],
  }
}

// Everyone shares one survey, so this is only about roles. It covers routes that are added later.
test "no route lets a volunteer do a biologist's work, or a biologist do the admin's" {
  set_time_limit(5m)
  access_test.run(with_server, set_up_patrol, [:shared("/*")], read_rows: test_db.rows)
}

test "no request gets a 500" (seed: request_search.Seed) {
  set_time_limit(5m)
  request_search.run(with_server, seed, set_up_patrol, requests: 200)
}

test "someone who isn't signed in can't tell where a turtle nested, or that it did" {
  two_worlds.run(with_server, worlds => {
    outsiders = [anonymous(), with_token("stranger", "a guess")]
    _ = worlds.secretly(owner: admin(), outsiders, () => admin().post("/beaches", tortuguero))
    _ = worlds.secretly(owner: admin(), outsiders, () => send_report(admin(), "A1"))
    worlds.also_get(["/turtles/A1", "/turtles/A1/conflicts", "/sightings?tag=A1"])
  })
}
