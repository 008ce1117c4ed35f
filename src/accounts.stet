// Biologists add accounts, and hand out their tokens.
import error
import json { Json }
import sql { Row }
import server/auth
import server/db { Tx }
import server/http { Created }
import server/verbs { Verbs }
import ./access { Biologist, Login, Role }

pub fn add_routes(edit router: http.Router<Login>) {
  router.change("POST /accounts", add_account)
  router.change("POST /accounts/:id/token", replace_token)
}

type Name = Text where 1 <= it.char_count() <= 100

data NewAccount is Json { name: Name, role: Role }
data Account is Json, Row { id: Int, name: Text, role: Role }

fn add_account(biologist: Biologist, edit tx: Tx, new: NewAccount) -> Created<Account> {
  added = tx.execute_one<Account>("""
    insert into {access.accounts(biologist)} (name, role) values ({new.name}, {new.role})
    on conflict (name) do nothing returning id, name, role
    """)
  Created(added else fail error.conflict("Another account has that name.", code: "name_taken"))
}

// The account's last token stops working, so this is also how to shut someone out.
fn replace_token(biologist: Biologist, edit tx: Tx, id: Int) -> http.Response {
  token = auth.new_token()
  tx.must_change(
    "update {access.accounts(biologist)} set token_hash = {token.hash} where id = {id}"
  )
  http.json_with_token(201, "token", token)
}
