// These tests run the real server beside an empty database, on a simulated network and clock.
import json
import keys { FakeKeys }
import server/db { Schema }
import server/scenarios { TestClient, anonymous, as_user }
import server/test_db

with scenarios

const admin_token: Str = "the admin's token for tests"

// The test database accepts any client, so its password is empty.
with Keys, KeyChecks =
  FakeKeys.with_keys([("DATABASE_URL", "".bytes), ("ADMIN_TOKEN", admin_token.bytes)])

fn with_server(scene: fn()) { test_db.run(main, database.Migrations.steps, scene) }

fn with_token(name: Str, token: Str) -> TestClient {
  as_user(name).with_header("authorization", "Bearer {token}")
}

fn admin() -> TestClient { with_token("admin", admin_token) }

fn add_account(name: Str, role: Role) -> TestClient {
  body = json.object().text("name", name).text("role", role.name).finish()
  id = admin().post("/accounts", body).int_at("id")
  with_token(name, admin().post("/accounts/{id}/token", "").text_at("token"))
}

// ## Accounts

test "only biologists add accounts, and a name is used once" {
  with_server(() => {
    (ana, bea) = (add_account("ana", :volunteer), add_account("bea", :biologist))
    body = `{"name":"carlos","role":"biologist"}`
    expect anonymous().post("/accounts", body).status() == 401
    expect ana.post("/accounts", body).status() == 403
    expect bea.post("/accounts", body).status() == 201
    expect bea.post("/accounts", body).status() == 409
  })
}

test "a new token ends the last one" {
  with_server(() => {
    ana = add_account("ana", :volunteer)
    expect ana.post("/accounts/2/token", "").status() == 403
    expect admin().post("/accounts/2/token", "").status() == 201
    expect ana.post("/accounts/2/token", "").status() == 401
    expect admin().post("/accounts/99/token", "").status() == 404
  })
}

// ## Beaches

const tortuguero: Str =
  `{"name":"Tortuguero","coast":"caribbean","latitude":10.54,"longitude":-83.5}`

const gandoca: Str = `{"name":"Gandoca","coast":"caribbean","latitude":9.59,"longitude":-82.6}`

test "biologists keep the list of beaches, and volunteers read it" {
  with_server(() => {
    ana = add_account("ana", :volunteer)
    expect ana.post("/beaches", tortuguero).status() == 403
    expect admin().post("/beaches", tortuguero).int_at("id") == 1
    expect admin().post("/beaches", gandoca).status() == 201
    expect admin().post("/beaches", tortuguero).status() == 409
    expect admin().post("/beaches", gandoca.replace("9.59", "90.1")).status() == 400

    moved = tortuguero.replace("10.54", "10.6")
    expect ana.put("/beaches/1", moved).status() == 403
    expect admin().put("/beaches/1", moved).status() == 200
    expect admin().put("/beaches/1", gandoca).status() == 409
    expect admin().put("/beaches/99", moved).status() == 404

    expect ana.get("/beaches").json_at("items.0.latitude") == "10.600000"
    expect anonymous().get("/beaches").status() == 401
  })
}
