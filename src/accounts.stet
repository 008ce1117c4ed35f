// Biologists add volunteers and hand out their tokens, and the admin does the same for biologists.
import error
import json { Json }
import sql { Row }
import server/auth
import server/db { Page, Tx }
import server/http { Created }
import server/owned
import server/row
import server/verbs { Verbs }
import ./access { Applicant, Biologist, Login, Manager, Role }
import ./changes
import ./naming { WrittenName }

pub fn add_routes(edit router: http.Router<Login>) {
  router.read("GET /accounts", list_accounts)
  changes.add(edit router, "POST /accounts", add_account)
  changes.add(edit router, "POST /accounts/:id/token", replace_token)
}

data NewAccount is Json { name: WrittenName, role: Role }
data Account is Json, Row { id: Int, name: Text, role: Role }

data ListedAccount is Row {
  id: Int,
  name: Text,
  role: Role,
  has_token: Bool,
  token_issued_by: Int?,
}

ListedAccount is Json { writes_null = true }

fn list_accounts(biologist: Biologist, paging: owned.Wanted<100>) -> Page<ListedAccount> {
  listed: sql.Rows<ListedAccount> = """
    select id, name, role, token_hash is not null as has_token, token_issued_by
    from {access.accounts(biologist)}
    """
  db.page<ListedAccount>(listed, "id", paging.page())
}

fn add_account(applicant: Applicant, edit tx: Tx, new: NewAccount) -> Created<Account> {
  Manager { biologist, accounts } = applicant.admit_to(new.role)
  name = naming.check_new(edit tx, new.name, access.accounts(biologist))
    else fail error.conflict("Another account has that name.", code: "name_taken")
  added = tx.execute_one<Account>(
    "insert into {accounts} (name, role) values ({name}, {new.role}) returning id, name, role"
  )
  Created(row.required(added))
}

// The account's last token stops working, so this is also how to shut someone out.
fn replace_token(applicant: Applicant, edit tx: Tx, id: Int) -> http.Response {
  if id == access.admin_id {
    fail error.forbidden("That account signs in by ADMIN_TOKEN alone.")
  }

  Manager { biologist, accounts } = applicant.admit_to(applicant.role_of(edit tx, id))
  token = auth.new_token()
  tx.must_change("""
    update {accounts}
    set token_hash = {token.hash}, token_issued_by = {biologist.member().account_id}
    where id = {id}
    """)
  http.json_with_token(201, "token", token)
}
