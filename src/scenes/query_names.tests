// A name in a query that the route doesn't take.
import server/scenarios { Reply, anonymous }
import ../main { with_server }
import ./helpers/replies { females, has_moved, is_bad_field, names }
import ./helpers/requests {
  add_account, admin, move_body, move_sightings, sample_requests, send_report,
}
import ./helpers/rows { stored_rows }
import ./helpers/surveys { report_in_2010, with_beaches, with_gandoca_twice }

with main

fn refuses_name(reply: Reply, name: Str) -> Bool {
  is_bad_field(reply, name) and reply.text_at("error").starts_with(name)
}

test "a misspelled filter is refused, and doesn't give the whole survey's figures" {
  with_gandoca_twice(ana => {
    report_in_2010(ana, [("G1", 1), ("H1", 3)])
    expect females("beach_id=3") == [(2010, 1)]
    for (path, name) in [
      ("/statistics/females?beach=3", "beach"),
      ("/statistics/females?beach_id=3&first_mouth=7", "first_mouth"),
      ("/sightings?beach=3", "beach"),
      ("/turtles?flagged=true", "flagged"),
      ("/turtles/G1?limit=1", "limit"),
    ] {
      expect refuses_name(admin().get(path), name)
    }

    before = stored_rows()
    dry_run = admin().post("/beaches/3/move-sightings?dry_run=true", move_body(2))
    expect refuses_name(dry_run, "dry_run") and stored_rows() == before

    expect ana.get("/statistics/females?beach=3").status() == 403
    expect anonymous().get("/statistics/females?beach=3").status() == 401
    expect anonymous().get("/healthz?x=1").status() == 200
    expect has_moved(move_sightings(admin(), 3, 2), 1)
  })
}

// From README.md.
fn names_taken_by(method: Str, path: Str) -> List<Text> {
  match "{method} {path}" {
    "GET /accounts" | "GET /beaches" | "GET /worklist" => ["after", "limit"]
    "GET /sightings" => ["after", "limit", "beach_id", "tag", "is_set_aside"]
    "GET /turtles" => ["after", "limit", "is_flagged"]
    "GET /turtles/A1/conflicts" => ["after", "limit"]
    "GET /statistics/females" => ["beach_id", "first_month"]
    "GET /statistics/returns" => ["beach_id"]
    else => []
  }
}

// No name takes the value "?", so a route that doesn't refuse it has ignored the name.
test "no route ignores a name in its query, or refuses one that it takes" {
  set_time_limit(5m)
  with_beaches(ana => {
    for tags in ["A1", "B1"] { _ = send_report(ana, tags) }
    before = stored_rows()
    all_names =
      Set.of(sample_requests().flat_map(((method, path, _)) => names_taken_by(method, path)))
    for (method, path, body) in sample_requests() {
      if path == "/accounts/1/token" { continue }  // It gets 403, which the next test covers.
      for name in all_names.keys() + ["x", "Limit", "limit[]", "id", "reason"] {
        refused = admin().call(method, "{path}?{name.percent_encode()}=%3F", body)
        is_taken = names_taken_by(method, path).has(name)
        expect refused.status() == 400 and refused.contains(name)
        expect refused.contains("isn't a query name") != is_taken
      }
    }

    expect stored_rows() == before
  })
}

test "a name that a route doesn't take comes after each 401 and 403, and before a 404" {
  with_beaches(_ => {
    client = match each("a stranger", "a volunteer", "a biologist") {
      "a stranger" => anonymous()
      "a volunteer" => add_account("beto", :volunteer)
      else => add_account("bea", :biologist)
    }

    more: List<(Str, Str, Text)> = [
      ("POST", "/accounts/3/token", `{}`),
      ("POST", "/accounts/99/token", `{}`),
      ("GET", "/sightings/99", `{}`),
    ]
    for (method, path, body) in sample_requests() + more {
      refused = client.call(method, "{path}?x=1", body)
      status = client.call(method, path, body).status()
      if status is 401 | 403 {
        expect refused.status() == status
      } else {
        expect refuses_name(refused, "x")
      }
    }
  })
}

test "on a new account, a bad role or a 403 comes before a query name, and a bad name after it" {
  with_server(() => {
    bea = add_account("bea", :biologist)
    expect bea.post("/accounts?x=1", `{"name":"ana","role":"biologist"}`).status() == 403
    for (body, field) in [
      (`{"name":"ana","role":"chief"}`, "role"),
      (`{"name":"Admin","role":"volunteer"}`, "x"),
      (`{"name":" ","role":"volunteer"}`, "x"),
    ] {
      expect is_bad_field(bea.post("/accounts?x=1", body), field)
    }

    expect names(admin().get("/accounts")) == ["admin", "bea"]
  })
}

test "a query's names are read as the filters read them, however they're written" {
  with_gandoca_twice(ana => {
    report_in_2010(ana, [("G1", 1), ("H1", 3)])
    for query in ["beach%5Fid=3", "&beach_id=3&&", "first_month=1&%62each_id=3"] {
      expect females(query) == [(2010, 1)]
    }

    for (query, name) in [
      ("beach", "beach"),
      ("beach=", "beach"),
      ("beach_id+=3", "beach_id "),
      ("beach_id%3D3", "beach_id=3"),
      ("?beach_id=3", "?beach_id"),
      ("beach_id=x&b=3&c=4", "b"),
    ] {
      expect refuses_name(admin().get("/statistics/females?{query}"), name)
    }

    for query in ["=3", "%FF=3", "%=3", "%00=3", "first_month=1;beach_id=3"] {
      expect admin().get("/statistics/females?{query}").status() == 400
    }

    expect admin().call("HEAD", "/sightings?beach_id=3", "").status() == 200
    expect admin().call("HEAD", "/sightings?beach=3", "").status() == 400
  })
}
