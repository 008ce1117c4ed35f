// The clients that scenes use, and the requests that they send.
import json { Json }
import tasks
import server/scenarios { Reply, TestClient, as_user, wait }
import ../../access { Role }
import ../../main { admin_token }
import ../../sighting { Flipper, Sighting }
import ./rows { hold_lock }

// ## Accounts

pub fn with_token(name: Str, token: Str) -> TestClient {
  as_user(name).with_header("authorization", "Bearer {token}")
}

pub fn admin() -> TestClient { with_token("admin", admin_token) }

pub fn send_account(client: TestClient, name: Str, role: Role) -> Reply {
  client.post("/accounts", json.object().text("name", name).text("role", role.name).finish())
}

pub fn ask_for_token(client: TestClient, id: Int) -> Reply {
  client.post("/accounts/{id}/token", "")
}

pub fn add_account(name: Str, role: Role, by: TestClient = admin()) -> TestClient {
  id = send_account(by, name, role).int_at("id")
  with_token(name, ask_for_token(by, id).text_at("token"))
}

// Sends the request's headers, then has the admin end the account's token, and then sends its body.
pub fn send_while_shut_out(
  client: TestClient,
  id: Int,
  method: Str,
  path: Str,
  body: Str,
) -> Reply {
  replies = tasks.map_index(2, i => {
    if i == 0 { return client.with_slow_body(2s).call(method, path, body) }
    wait(1s)
    admin().post("/accounts/{id}/token", "")
  })

  expect replies[1].status() == 201
  replies[0]
}

// ## Beaches

pub const tortuguero: Str =
  `{"name":"Tortuguero","coast":"caribbean","latitude":10.54,"longitude":-83.5}`

pub const gandoca: Str = `{"name":"Gandoca","coast":"caribbean","latitude":9.59,"longitude":-82.6}`

pub const jalova: Str = `{"name":"Jalova","coast":"caribbean","latitude":10.35,"longitude":-83.39}`

// Gandoca's position, under any name.
pub fn beach_named(name: Str) -> Text { gandoca.replace(`"Gandoca"`, json.quote(name)) }

// ## A report's body

// Its values are kept as they were written, so that a test can send one that's wrong.
data ReportBody is Json {
  beach_id: Int,
  nested_on: Text,
  shell_cm: json.RawJson,
  tags: List<WrittenTag>,
}

data WrittenTag is Json { tag: Text, flipper: Flipper }

// "A B/C" has A and B on the front left flipper, and C on the front right. Either side may be left
// out.
pub fn report_body(
  tags: Str,
  on: Str = "2000-07-01",
  beach_id: Int = 1,
  shell_cm: Str = "null",
) -> Text {
  (left, right) = tags.cut('/')
  json.encode(ReportBody {
    beach_id,
    nested_on: on,
    shell_cm: json.RawJson.read_json(shell_cm) else panic("that isn't JSON"),
    tags: left.words().map(tag => WrittenTag { tag, flipper: :front_left })
      + (right else "").words().map(tag => WrittenTag { tag, flipper: :front_right }),
  })
}

// The same, for one of the plain models' sightings.
pub fn report_of(one: Sighting) -> Text {
  json.encode(ReportBody {
    beach_id: one.beach_id,
    nested_on: "{one.nested_on}",
    shell_cm: json.encode_raw(one.shell_cm),
    tags: one.tags.map(reading => WrittenTag { tag: reading.tag, flipper: reading.flipper }),
  })
}

// A reply has a report's tags in alphabetical order.
pub fn as_shown(report: Str) -> Text {
  sent = json.decode<ReportBody>(report)
  json.encode(ReportBody { ..sent, tags: sent.tags.sorted_by(it => it.tag[..]) })
}

// ## Sightings

pub fn send_report(
  client: TestClient,
  tags: Str,
  on: Str = "2000-07-01",
  beach_id: Int = 1,
  shell_cm: Str = "null",
) -> Reply {
  client.post("/sightings", report_body(tags, on, beach_id, shell_cm))
}

pub fn report_all(client: TestClient, reports: [Text]) {
  for report in reports { expect client.post("/sightings", report).status() == 201 }
}

pub fn send_batch(client: TestClient, reports: [Text]) -> Reply {
  client.post("/sightings/batch", "\{\"sightings\":[{reports.join(",")}]}")
}

pub fn set_aside(client: TestClient, id: Int) -> Reply {
  client.put("/sightings/{id}/set-aside", `{"reason":"misread"}`)
}

pub fn restore(client: TestClient, id: Int) -> Reply { client.delete("/sightings/{id}/set-aside") }

pub fn correct(client: TestClient, id: Int, report: Str, reason: Str = "misread") -> Reply {
  client.post(
    "/sightings/{id}/corrections",
    "\{\"reason\":{json.quote(reason)},\"report\":{report}}",
  )
}

pub fn move_body(to: Int, reason: Str = "entered twice") -> Text {
  json.object().put("to_beach_id", to).text("reason", reason).finish()
}

pub fn move_sightings(
  client: TestClient,
  from: Int,
  to: Int,
  reason: Str = "entered twice",
) -> Reply {
  client.post("/beaches/{from}/move-sightings", move_body(to, reason))
}

// Starts a move of beach 3 to beach 2 that stalls once it has added its entries, and meanwhile
// does something else.
pub fn move_stalled_by(meanwhile: fn(), stall: Duration = 1s, by: TestClient = admin()) -> Reply {
  replies = tasks.map_index(3, i => {
    wait(100ms * i)
    if i == 1 { return some(move_sightings(by.with_timeout(1m), 3, 2)) }
    if i == 0 {
      hold_lock("select from beach where id = 2 for update", stall)
    } else {
      meanwhile()
    }

    none
  })

  replies[1] else panic("that's the move")
}

// ## Every route

// A method, a path and a body for each route that needs a token. They expect ana's account, two
// beaches, and sightings of A1 and B1.
pub fn sample_requests() -> List<(Str, Str, Text)> {
  [
    ("GET", "/accounts", `{}`),
    ("POST", "/accounts", `{"name":"carlos","role":"biologist"}`),
    ("POST", "/accounts/1/token", `{}`),
    ("POST", "/accounts", `{"name":"carlos","role":"volunteer"}`),
    ("POST", "/accounts/2/token", `{}`),
    ("GET", "/beaches", `{}`),
    ("POST", "/beaches", jalova),
    ("PUT", "/beaches/1", jalova),
    ("POST", "/beaches/1/move-sightings", move_body(2)),
    ("POST", "/sightings", report_body("C1")),
    ("POST", "/sightings/batch", "\{\"sightings\":[{report_body("C1")}]}"),
    ("GET", "/sightings", `{}`),
    ("GET", "/sightings/1", `{}`),
    ("PUT", "/sightings/1/set-aside", `{"reason":"misread"}`),
    ("DELETE", "/sightings/2/set-aside", `{}`),
    (
      "POST",
      "/sightings/1/corrections",
      "\{\"reason\":\"misread\",\"report\":{report_body("C1")}}",
    ),
    ("GET", "/turtles", `{}`),
    ("GET", "/turtles/A1", `{}`),
    ("GET", "/turtles/A1/conflicts", `{}`),
    ("GET", "/statistics/females", `{}`),
    ("GET", "/statistics/returns", `{}`),
    ("GET", "/worklist", `{}`),
  ]
}
