// Who is calling, and which rows they may reach. A statement takes each table from one of these
// functions, and has to show the right kind of caller to get it.

import json { Json }
import keys
import sql { Row }
import server/auth
import server/http { SignedIn, Staff }
import server/tables

// ## Callers
// A handler takes a SignedIn if any volunteer may call it, and a Biologist otherwise.

// In order of rank, since the library knows a role by its number.
pub type Role = volunteer | biologist
pub Role is Json
pub Role is Row

pub type Biologist = Staff<Text>

// The first migration adds this account, which is a biologist's.
const admin_id: Str = "1"

data TokenOwner is Row { id: Int, role: Role }

// The admin's token is a setting. Every other is stored, as its hash.
pub fn sign_in(request: http.SignInRequest, admin_token: keys.Key) -> auth.SignIn<Text> {
  proof = auth.verify_key("ADMIN_TOKEN", request.bearer(), admin_token) catch e {
    return auth.key_unavailable(e)
  }

  if proof is not none {
    return auth.by_proof_lookup(proof, _ => :found(copy admin_id, Int(Role.biologist)))
  }

  auth.by_hash(request.bearer(), hash => {
    owner = Accounts.whole().find_by_token<TokenOwner>("token_hash", hash) else return :unknown
    :found("{owner.id}", Int(owner.role))
  })
}

pub fn account_id(caller: SignedIn<Text>) -> Int {
  caller.id.to_int() else panic("sign_in gives an account's number")
}

// ## Tables

pub type Accounts {}

Accounts is tables.OfMember {
  name = "account"
  member_column = "id"
}

pub fn accounts(biologist: Biologist) -> sql.Writable<Accounts, sql.Everyone> {
  Accounts.whole().for_staff(biologist)
}

pub type Beaches {}
Beaches is tables.Shared { name = "beach" }

pub fn beaches(_: SignedIn<Text>) -> sql.Rows<Beaches> { Beaches.rows().read_only() }

pub fn beaches_to_edit(_: Biologist) -> sql.Writable<Beaches, sql.Everyone> { Beaches.rows() }

pub type Sightings {}

// What a patrol reported is never rewritten.
Sightings is tables.Shared {
  name = "sighting"
  fixed = ["beach_id", "nested_on", "shell_cm", "tags", "flippers", "reported_by"]
}

pub fn sightings(_: SignedIn<Text>) -> sql.Rows<Sightings> { Sightings.rows().read_only() }

// Turtles are made of these alone.
pub fn accepted_sightings(caller: SignedIn<Text>) -> sql.Rows<Sightings> {
  sightings(caller).where("set_aside_at is null")
}

pub fn sightings_to_review(_: Biologist) -> sql.Writable<Sightings, sql.Everyone> {
  Sightings.rows()
}

pub fn own_reports(caller: SignedIn<Text>) -> sql.Writable<Sightings, sql.Everyone> {
  Sightings.rows().restrict_to("reported_by = {account_id(caller)}")
}

// Says which sightings have each tag. A trigger fills it in.
pub type TagIndex {}
TagIndex is tables.Shared { name = "tag_index" }

pub fn tag_index(_: SignedIn<Text>) -> sql.Rows<TagIndex> { TagIndex.rows().read_only() }
