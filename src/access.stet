// Who is calling, and which rows they may reach. A statement takes each table from one of these
// functions, and has to show the right kind of caller to get it.

import error
import json { Json }
import keys
import sql { Row }
import server/auth
import server/db { Tx }
import server/http { SignedIn, Staff }
import server/tables
import server/verbs
import ./query

// ## Callers
// A handler takes a Member if any volunteer may call it, an Applicant if it changes an account, and
// a Biologist otherwise. Each refuses a query name that the route doesn't take, once no 401 or 403
// is due.

// In order of rank, since the library knows a role by its number.
pub type Role = volunteer | biologist
pub Role is Json
pub Role is Row

// What a request was signed in with. The admin's token is a setting, and every other is stored, as
// its hash.
pub type Login { account_id: Int, token_hash: [u8; 32]? }

// The first migration adds this account, which is a biologist's. It never has a stored token.
pub const admin_id = 1

data TokenOwner is Row { id: Int, role: Role }

pub fn sign_in(request: http.SignInRequest, admin_token: keys.Key) -> auth.SignIn<Login> {
  proof = auth.verify_key("ADMIN_TOKEN", request.bearer(), admin_token) catch e {
    return auth.key_unavailable(e)
  }

  if proof is not none {
    return auth.by_proof_lookup_with_id(
      proof,
      _ => :found(Login { account_id: admin_id, token_hash: none }, Int(Role.biologist)),
      login => "{login.account_id}",
    )
  }

  auth.by_hash_with_id(
    request.bearer(),
    hash => {
      owner = Accounts.whole().find_by_token<TokenOwner>("token_hash", hash) else return :unknown
      :found(Login { account_id: owner.id, token_hash: hash }, Int(owner.role))
    },
    login => "{login.account_id}",
  )
}

// A request is signed in when its headers arrive, and its sender chooses when its body does. So the
// token is looked up again as the handler begins, in the transaction of any change that it makes.
fn check_token(edit tx: Tx, caller: SignedIn<Login>) {
  hash = caller.id.token_hash else return
  own = Accounts.readable(caller.owner())
  if tx.one<Int>("select id from {own} where token_hash = {hash}") is none {
    fail error.new(401, code: "token_ended")
  }
}

pub data Asked { request: http.Request }

// A volunteer or a biologist.
pub check Member { pub readonly account_id: Int }

pub Member is verbs.Caller<Login> {
  checks = ["token"]

  fn admit(take by: SignedIn<Login>, asked: Asked, edit tx: Tx) -> Member {
    check_token(edit tx, by)
    if query.refusal(asked.request) is some(refusal) { fail refusal }
    Member { account_id: by.id.account_id }
  }
}

pub check Biologist { staff: Staff<Login> }

pub Biologist is verbs.Caller<Login> {
  checks = ["token"]

  fn admit(take by: Staff<Login>, asked: Asked, edit tx: Tx) -> Biologist {
    check_token(edit tx, http.caller_of_staff(by))
    if query.refusal(asked.request) is some(refusal) { fail refusal }
    Biologist { staff: by }
  }
}

pub fn Biologist.member(self) -> Member { Member { account_id: @staff.id.account_id } }

// For a change that opens a transaction of its own.
pub fn Biologist.check_token(self, edit tx: Tx) {
  check_token(edit tx, http.caller_of_staff(@staff))
}

fn Biologist.is_admin(self) -> Bool { @staff.id.token_hash is none }

// A biologist who asks to change an account. Whether that gets 403 depends on the account's role,
// which a caller's `admit` can't read from a body. So the handler passes the role to `admit_to`,
// and can't change anything until it has.
pub check Applicant { biologist: Biologist, query_refusal: error.Error? }

pub Applicant is verbs.Caller<Login> {
  checks = ["token"]

  fn admit(take by: Staff<Login>, asked: Asked, edit tx: Tx) -> Applicant {
    check_token(edit tx, http.caller_of_staff(by))
    Applicant { biologist: Biologist { staff: by }, query_refusal: query.refusal(asked.request) }
  }
}

pub fn Applicant.role_of(self, edit tx: Tx, account_id: Int) -> Role? {
  tx.one<Role>("select role from {accounts(@biologist)} where id = {account_id}")
}

// An applicant who has been admitted, and the accounts that they may change.
pub data Manager { biologist: Biologist, accounts: sql.Writable<Accounts, sql.Everyone> }

// The role is none if there's no such account. As on every route, 403 comes before a query's 400,
// and that comes before 404.
pub fn Applicant.admit_to(self, role: Role?) -> Manager {
  managed = role.map(known => accounts_to_manage(@biologist, known))
  if @query_refusal is some(refusal) { fail refusal }
  Manager { biologist: @biologist, accounts: error.found(managed) }
}

// ## Tables

pub type Accounts {}

Accounts is tables.OfMember {
  name = "account"
  member_column = "id"
  may_cross = ["token_issued_by"]
}

pub fn accounts(biologist: Biologist) -> sql.Rows<Accounts> {
  Accounts.whole().for_staff(biologist.staff).read_only()
}

// The accounts that have this role, to add to or give tokens. There's no other way to change one.
fn accounts_to_manage(biologist: Biologist, role: Role) -> sql.Writable<Accounts, sql.Everyone> {
  // No stored token leads to a biologist's, or replacing it wouldn't shut its holder out.
  claim fails == (role != :volunteer and biologist.staff.id.token_hash is not none)

  if role == :biologist and not biologist.is_admin() {
    fail error.forbidden("Only the admin manages biologists' accounts.")
  }

  tables.any_owner_references<Accounts>()  // A token's issuer is another account.
  Accounts.whole().for_staff(biologist.staff).restrict_to("role = {role}")
}

pub type Beaches {}
Beaches is tables.Shared { name = "beach" }

pub fn beaches(_: Member) -> sql.Rows<Beaches> { Beaches.rows().read_only() }

pub fn beaches_to_edit(_: Biologist) -> sql.Writable<Beaches, sql.Everyone> { Beaches.rows() }

pub type Sightings {}

Sightings is tables.Shared {
  name = "sighting"
  fixed = ["reported_by"]
}

pub fn sightings(_: Member) -> sql.Rows<Sightings> { Sightings.rows().read_only() }

// Turtles are made of these alone.
pub fn accepted_sightings(caller: Member) -> sql.Rows<Sightings> {
  sightings(caller).where("set_aside_at is null")
}

pub fn sightings_to_review(_: Biologist) -> sql.Writable<Sightings, sql.Everyone> {
  Sightings.rows()
}

pub fn own_reports(caller: Member) -> sql.Writable<Sightings, sql.Everyone> {
  Sightings.rows().restrict_to("reported_by = {caller.account_id}")
}

pub type Corrections {}
Corrections is tables.Shared { name = "correction" }

pub fn corrections(_: Member) -> sql.Rows<Corrections> { Corrections.rows().read_only() }

pub fn own_corrections(biologist: Biologist) -> sql.Writable<Corrections, sql.Everyone> {
  Corrections.rows().restrict_to("corrected_by = {biologist.member().account_id}")
}

// Says which sightings have ever had each tag, so a reader checks that they still do. Triggers fill
// it in.
pub type TagIndex {}
TagIndex is tables.Shared { name = "tag_index" }

pub fn tag_index(_: Member) -> sql.Rows<TagIndex> { TagIndex.rows().read_only() }

// Says which sighting owns each wording. Triggers keep it up to date.
pub type WordingOwners {}
WordingOwners is tables.Shared { name = "wording_owner" }

pub fn wording_owners(_: Member) -> sql.Rows<WordingOwners> { WordingOwners.rows().read_only() }
