// The list of beaches, and the rules for the names of beaches and accounts.
import random
import sql
import tasks
import server/scenarios { Reply, anonymous }
import ../main { with_old_database, with_server }
import ./helpers/replies { is_bad_field, names, sighting_ids }
import ./helpers/requests {
  add_account, admin, beach_named, correct, gandoca, move_sightings, report_body, send_account,
  send_report, tortuguero,
}
import ./helpers/surveys { old_accounts, report_in_2010, with_gandoca_twice }

with main

test "biologists keep the list of beaches, and volunteers read it" {
  with_server(() => {
    ana = add_account("ana", :volunteer)
    expect ana.post("/beaches", tortuguero).status() == 403
    expect admin().post("/beaches", tortuguero).int_at("id") == 1
    expect admin().post("/beaches", gandoca).status() == 201
    expect admin().post("/beaches", tortuguero).status() == 409
    expect admin().post("/beaches", gandoca.replace("9.59", "90.1")).status() == 400

    moved = tortuguero.replace("10.54", "10.6")
    expect ana.put("/beaches/1", moved).status() == 403
    expect admin().put("/beaches/1", moved).status() == 200
    expect admin().put("/beaches/1", gandoca).status() == 409
    expect admin().put("/beaches/99", moved).status() == 404

    expect ana.get("/beaches").json_at("items.0.latitude") == "10.600000"
    expect anonymous().get("/beaches").status() == 401
  })
}

test "an unknown beach has no sightings, and is refused elsewhere unless something else is first" {
  with_gandoca_twice(_ => {
    report_in_2010(admin(), [("A1", 1)])
    expect admin().get("/sightings?beach_id=99").body == `{"items":[]}`
    expect is_bad_field(admin().get("/statistics/returns?beach_id=99"), "beach_id")
    expect is_bad_field(send_report(admin(), "A1", "2010-07-01", 99), "beach_id")
    expect is_bad_field(send_report(admin(), "A1", "1899-07-01", 99), "nested_on")
    expect correct(admin(), 9, report_body("A1", "2010-07-01", 99)).status() == 404
    expect is_bad_field(move_sightings(admin(), 99, 2, " "), "reason")
  })
}

// ## Names

fn is_name_taken(reply: Reply) -> Bool {
  reply.status() == 409 and reply.text_at("code") == "name_taken"
}

test "a new name loses the spaces at its ends, and is refused if it's blank or looks like another" {
  with_server(() => {
    expect admin().post("/beaches", gandoca).status() == 201
    for name in ["Gandoca ", "gandoca"] {
      expect is_name_taken(admin().post("/beaches", beach_named(name)))
    }

    expect admin().post("/beaches", beach_named(" ")).status() == 400
    added = admin().post("/beaches", beach_named(" Pacuare "))
    expect added.status() == 201 and added.text_at("name") == "Pacuare"

    path = "/beaches/{added.int_at("id")}"
    expect is_name_taken(admin().put(path, beach_named("GANDOCA")))
    expect admin().put(path, beach_named(" ")).status() == 400
    expect admin().put(path, beach_named("PACUARE")).status() == 200
    expect names(admin().get("/beaches")) == ["Gandoca", "PACUARE"]

    expect is_name_taken(send_account(admin(), "Admin", :volunteer))
    expect send_account(admin(), " ", :volunteer).status() == 400
    expect send_account(admin(), " Ana ", :volunteer).text_at("name") == "Ana"
  })
}

test "a name's length is counted without the spaces at its ends" {
  with_server(() => {
    for (size, status) in [(0, 400), (100, 201), (101, 400)] {
      name = " {"ñ".repeat(size)} "
      expect admin().post("/beaches", beach_named(name)).status() == status
      expect send_account(admin(), name, :volunteer).status() == status
    }
  })
}

test "an old database's look-alikes keep their names and sightings, and can be corrected" {
  beaches: Sql = """
    insert into beach (name, coast, latitude, longitude)
    select unnest(array['Gandoca', 'gandoca', 'Gandoca ', ' ']), 'caribbean', 9.59, -82.6;
    insert into sighting (beach_id, nested_on, tags, flippers, reported_by)
    select id, '2000-07-01', array['A' || id], array['front_left'], 3 from beach order by id
    """
  with_old_database(:before_token_issuers, [old_accounts, beaches], () => {
    stored: List<Text> = ["Gandoca", "gandoca", "Gandoca ", " "]
    expect names(admin().get("/beaches")) == stored
    for at, name in stored {
      id = at + 1
      corrected = admin().put("/beaches/{id}", beach_named(name).replace("9.59", "9.6"))
      expect corrected.status() == 200 and corrected.json_at("latitude") == "9.600000"
      expect admin().get("/sightings/{id}").int_at("beach_id") == id
      expect sighting_ids(admin().get("/turtles/A{id}")) == [id]
    }

    expect is_name_taken(admin().post("/beaches", beach_named("GANDOCA")))
    expect is_name_taken(admin().put("/beaches/2", beach_named("GANDOCA")))
    expect names(admin().get("/beaches")) == stored
  })
}

// Some of these only look alike to a person: the space is inside, or the letter isn't from A to Z.
const spellings: List<Text> = ["", "az", "AZ", "aZ", "a z", "ñ", "Ñ", "admin", "ADMIN"]

fn random_name(edit rng: random.Rng) -> Text {
  "{" ".repeat(rng.below(3))}{spellings[rng.below(spellings.size)]}{" ".repeat(rng.below(2))}"
}

fn model_trimmed(name: Str) -> Text { name.words().list().join(" ") }

// The status for a new name, if `success` is what a good one gets.
fn model_name_status(name: Str, others: [Text], success: Int) -> Int {
  if model_trimmed(name) == "" { return 400 }
  is_taken = others.any(other => model_trimmed(other).equals_no_case_ascii(model_trimmed(name)))
  if is_taken { 409 } else { success }
}

test "however names are spelled, no change makes a new look-alike or refuses a good name" (
  seed: Int,
) {
  set_time_limit(5m)
  var rng = random.new(seed)
  old_rows: Sql = """
    insert into beach (name, coast, latitude, longitude)
    select unnest(array['az', ' AZ ', '  ']), 'caribbean', 9.59, -82.6;
    insert into account (name, role) values ('Ñ ', 'volunteer'), (' Ñ', 'volunteer')
    """
  with_old_database(:before_token_issuers, [old_rows], () => {
    var beaches: List<Text> = ["az", " AZ ", "  "], accounts: List<Text> = ["admin", "Ñ ", " Ñ"]
    for _ in 0..8 {
      name = random_name(edit rng)
      status = send_account(admin(), name, :volunteer).status()
      expect status == model_name_status(name, accounts, 201)
      if status == 201 { accounts.push(model_trimmed(name)) }

      at = rng.below(beaches.size + 1)
      if at == beaches.size {
        added = admin().post("/beaches", beach_named(name)).status()
        expect added == model_name_status(name, beaches, 201)
        if added == 201 { beaches.push(model_trimmed(name)) }
      } else {
        id = admin().get("/beaches").int_at("items.{at}.id")
        corrected = admin().put("/beaches/{id}", beach_named(name)).status()
        is_kept = name == beaches[at] or model_trimmed(name) == beaches[at]
        others = beaches[..at] + beaches[at + 1..]
        expect corrected == if is_kept { 200 } else { model_name_status(name, others, 200) }
        if corrected == 200 and not is_kept { beaches[at] = model_trimmed(name) }
      }

      expect names(admin().get("/beaches")) == beaches
      expect names(admin().get("/accounts")) == accounts
    }
  })
}

test "of look-alikes that are sent at once, one gets the name" (seed: Int) {
  set_time_limit(5m)
  var rng = random.new(seed)
  sent = List.filled_by(8, _ => ["Pacuare", "pacuare", " PACUARE"][rng.below(3)])
  with_server(() => {
    for beach in [tortuguero, gandoca] { expect admin().post("/beaches", beach).status() == 201 }
    replies = tasks.map_index(8, i => match i {
      0 | 1 => admin().put("/beaches/{i + 1}", beach_named(sent[i]))
      2..=4 => admin().post("/beaches", beach_named(sent[i]))
      else => send_account(admin(), sent[i], :volunteer)
    })

    expect replies[..5].count(reply => is_name_taken(reply)) == 4
    expect replies[5..].count(reply => is_name_taken(reply)) == 2
    for path in ["/beaches", "/accounts"] {
      expect names(admin().get(path)).count(name => name.lower_ascii() == "pacuare") == 1
    }
  })
}
