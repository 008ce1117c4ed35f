// The accounts, beaches and sightings that scenes begin with.
import sql
import server/scenarios { TestClient }
import ../../main { with_server }
import ./requests {
  add_account, admin, beach_named, gandoca, report_all, report_body, send_report, tortuguero,
}

// Rows for an old database. Each account has a token, even the admin's.
pub const old_accounts: Sql = """
  update account set token_hash = sha256('the old token of admin');
  insert into account (name, role, token_hash) values
    ('bea', 'biologist', sha256('the old token of bea')),
    ('ana', 'volunteer', sha256('the old token of ana'))
  """

// Beach 1 is Tortuguero, and beach 2 is Gandoca, which is 144 km away. The scene gets a volunteer.
pub fn with_beaches(scene: fn(TestClient)) {
  with_server(() => {
    for beach in [tortuguero, gandoca] { expect admin().post("/beaches", beach).status() == 201 }
    scene(add_account("ana", :volunteer))
  })
}

// Beach 3 is Gandoca again, as Playa Gandoca.
pub fn with_gandoca_twice(scene: fn(TestClient)) {
  with_beaches(ana => {
    expect admin().post("/beaches", beach_named("Playa Gandoca")).int_at("id") == 3
    scene(ana)
  })
}

// Two females nest 144 km apart on one night. Two years later, sighting 4 misreads A2 as B2.
pub fn report_misreading(client: TestClient) {
  _ = send_report(client, "A1 A2", "2000-07-01")
  _ = send_report(client, "B1 B2", "2000-07-01", beach_id: 2)
  _ = send_report(client, "B1 B2", "2003-07-01", beach_id: 2)
  expect send_report(client, "A1 B2", "2002-07-01").int_at("id") == 4
}

// Two females nest 144 km apart on one night, and sighting 3 misreads A12 as A22.
pub fn report_wrong_digit(client: TestClient) {
  report_all(client, [report_body("A11/A12"), report_body("A21/A22", beach_id: 2), as_misread()])
}

pub fn as_misread() -> Text { report_body("A11/A22", "2003-07-10") }

pub fn as_in_logbook() -> Text { report_body("A11/A12", "2003-07-10") }

pub fn report_split_beach(client: TestClient) {
  report_all(client, [
    report_body("A1", "2010-07-01", 2),
    report_body("A1", "2013-07-01", 3, shell_cm: "101.5"),
    report_body("B1", "2013-07-05", 3),
    report_body("C1", "2013-07-05", 1),
  ])
}

pub fn report_in_2010(client: TestClient, seen: [(Str, Int)]) {
  report_all(client, seen.map(((tag, beach_id)) => report_body(tag, "2010-07-01", beach_id)))
}
