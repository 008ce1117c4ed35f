// Adding accounts, handing out tokens and shutting someone out.
import json { Json }
import sql
import tasks
import server/scenarios { TestClient, anonymous }
import server/test_db
import ../access { Role }
import ../main { with_old_database, with_server }
import ./helpers/replies { names }
import ./helpers/requests {
  add_account, admin, ask_for_token, send_account, send_while_shut_out, with_token,
}
import ./helpers/rows { refusal_of }
import ./helpers/surveys { old_accounts }

with main

test "only biologists add accounts, and a name is used once" {
  with_server(() => {
    (ana, bea) = (add_account("ana", :volunteer), add_account("bea", :biologist))
    body = `{"name":"carlos","role":"volunteer"}`
    expect anonymous().post("/accounts", body).status() == 401
    expect ana.post("/accounts", body).status() == 403
    expect bea.post("/accounts", body).status() == 201
    expect bea.post("/accounts", body).status() == 409
  })
}

test "a new token ends the last one" {
  with_server(() => {
    ana = add_account("ana", :volunteer)
    expect ana.post("/accounts/2/token", "").status() == 403
    expect admin().post("/accounts/2/token", "").status() == 201
    expect ana.post("/accounts/2/token", "").status() == 401
    expect admin().post("/accounts/99/token", "").status() == 404
  })
}

test "only the admin adds a biologist or gives one a token, and nobody gives account 1 a token" {
  with_server(() => {
    north = add_account("north", :biologist)
    expect send_account(admin(), "south", :biologist).int_at("id") == 3
    before = test_db.rows("select account::text from account order by id")

    for name in ["east", "south"] { expect send_account(north, name, :biologist).status() == 403 }
    for id in [1, 2, 3] { expect ask_for_token(north, id).status() == 403 }
    expect ask_for_token(admin(), 1).status() == 403
    expect north.get("/turtles").status() == 200
    expect test_db.rows("select account::text from account order by id") == before
  })
}

data ShownAccount is Json { name: Text, has_token: Bool, token_issued_by: Int? }

fn listed_tokens() -> List<(Text, Bool, Int?)> {
  json.decode<List<ShownAccount>>(admin().get("/accounts").json_at("items"))
    .map(it => (copy it.name, it.has_token, it.token_issued_by))
}

test "a shut-out biologist's volunteers go on working, and the list says who issued their tokens" {
  with_server(() => {
    north = add_account("north", :biologist)
    _ = send_account(admin(), "south", :biologist)
    patrol = add_account("patrol", :volunteer, by: north)
    expect listed_tokens()
      == [("admin", false, none), ("north", true, 1), ("south", false, none), ("patrol", true, 2)]
    expect patrol.get("/accounts").status() == 403 and anonymous().get("/accounts").status() == 401

    expect ask_for_token(admin(), 2).status() == 201
    expect north.get("/beaches").status() == 401 and patrol.get("/beaches").status() == 200
    expect listed_tokens()[3] == ("patrol", true, 2)

    expect ask_for_token(admin(), 4).status() == 201
    expect patrol.get("/beaches").status() == 401 and listed_tokens()[3] == ("patrol", true, 1)
  })
}

test "accounts are listed by id in pages, with five fields and no more" {
  with_server(() => {
    zoe = add_account("zoe", :biologist)
    _ = add_account("ana", :volunteer, by: zoe)
    first = zoe.get("/accounts?limit=2")
    expect first.json_at("items.0")
      == `{"id":1,"name":"admin","role":"biologist","has_token":false,"token_issued_by":null}`
    expect names(first) == ["admin", "zoe"]
    expect zoe.get("/accounts?limit=2&after={first.text_at("next")}").body
      == `{"items":[{"id":3,"name":"ana","role":"volunteer","has_token":true,"token_issued_by":2}]}`
  })
}

test "each token that a biologist issues while being shut out is listed as theirs" {
  with_server(() => {
    north = add_account("north", :biologist)
    for name in ["ana", "beto", "carlos"] { _ = send_account(north, name, :volunteer) }
    replies = tasks.map_index(4, i => ask_for_token(if i == 0 { admin() } else { north }, i + 2))
    expect replies[0].status() == 201
    for at, (_, has_token, issuer) in listed_tokens()[2..] {
      expect replies[at + 1].status() == if has_token { 201 } else { 401 }
      expect issuer == if has_token { some(2) } else { none }
    }
  })
}

test "the database won't give account 1 a token, or record a biologist's as another's gift" {
  with_server(() => {
    _ = add_account("north", :biologist)
    _ = send_account(admin(), "ana", :volunteer)
    statements: List<Sql> = [
      "update account set token_hash = sha256('by hand') where id = 1",
      "update account set token_issued_by = 2 where id = 2",
      "update account set token_issued_by = 2 where id = 3",
    ]
    for statement in statements { expect refusal_of(statement) == "a value is invalid" }
    expect refusal_of("update account set token_hash = 'a', token_issued_by = 2 where id = 3")
      is none
  })
}

fn with_old_token(name: Str) -> TestClient { with_token(name, "the old token of {name}") }

test "of the tokens in an old database, only account 1's stops working" {
  with_old_database(:before_token_issuers, [old_accounts], () => {
    expect with_old_token("bea").get("/turtles").status() == 200
    expect with_old_token("ana").get("/beaches").status() == 200
    expect with_old_token("admin").get("/beaches").status() == 401
    expect admin().get("/turtles").status() == 200
    expect listed_tokens() == [("admin", false, none), ("bea", true, none), ("ana", true, none)]
  })
}

test "a biologist who's shut out can't get a new token by a request that they'd already begun" {
  with_server(() => {
    bea = add_account("bea", :biologist)
    expect send_while_shut_out(bea, 2, "POST", "/accounts/2/token", "\{}").status() == 401
  })
}

// ## Drawn steps

type Pick = Int where 0 <= it <= 11

// Callers and accounts are picked from those that there are, by a number that wraps round.
type AccountStep = add(caller: Pick, role: Role) | give_token(caller: Pick, account: Pick)

type AccountSteps = List<AccountStep> where it.size <= 12

data Holder { client: TestClient, id: Int, issued_by: Int? = none, has_ended: Bool = false }

test "whoever asks for what, only the admin hands out a biologist's powers" (steps: AccountSteps) {
  set_time_limit(5m)
  with_server(() => {
    var roles: List<Role> = [:biologist, :biologist]
    var holders: List<Holder> = [
      Holder { client: add_account("north", :biologist), id: 2, issued_by: 1 },
      Holder { client: admin(), id: 1 },
    ]

    for at, step in steps {
      match step {
        :add(caller, role) => {
          holder = holders[caller % holders.size]
          status = send_account(holder.client, "person {at}", role).status()
          expect status == holder.expected_status(roles, role)
          if status == 201 { roles.push(role) }
        }
        :give_token(caller, account) => {
          (holder, id) = (copy holders[caller % holders.size], account % roles.size + 1)
          reply = ask_for_token(holder.client, id)
          expected = holder.expected_status(roles, roles[id - 1])
          expect reply.status() == if id == 1 and expected == 201 { 403 } else { expected }
          if reply.status() != 201 { continue }
          for edit last in holders {
            if last.id == id { last.has_ended = true }
          }

          client = with_token("holder {at}", reply.text_at("token"))
          holders.push(Holder { client, id, issued_by: holder.id })
        }
      }
    }

    for holder in holders {
      is_let_in = holder.client.get("/turtles").status() == 200
      expect is_let_in == (not holder.has_ended and roles[holder.id - 1] == :biologist)
    }

    listed = listed_tokens()
    expect listed.size == roles.size
    for at, (_, has_token, issuer) in listed {
      issued_by = holders.last_where(holder => holder.id == at + 1)?.issued_by
      expect has_token == (issued_by is not none) and issuer == issued_by
    }
  })
}

// For adding an account that has this role, or giving it a token.
fn Holder.expected_status(self, roles: [Role], role: Role) -> Int {
  if @has_ended { return 401 }
  if @id == 1 or (roles[@id - 1] == :biologist and role == :volunteer) { 201 } else { 403 }
}
