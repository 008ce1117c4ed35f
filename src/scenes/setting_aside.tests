// Setting a sighting aside, and restoring it.
import sql
import tasks
import ../main { with_server }
import ./helpers/replies { sighting_ids }
import ./helpers/requests { add_account, admin, restore, send_report, set_aside, tortuguero }
import ./helpers/rows { refusal_of, set_aside_by }
import ./helpers/surveys { with_beaches }

with main

test "setting a sighting aside undoes its links, and restoring it makes them again" {
  with_beaches(ana => {
    for tags in ["A1", "B1", "C1", "A1 B1 C1 D1", "A1 B1"] { _ = send_report(ana, tags) }
    whole = ana.get("/turtles/A1")
    expect sighting_ids(whole) == [1, 2, 3, 4, 5]

    // A1 and B1 stay together, since another sighting has both.
    expect set_aside(admin(), 4).status() == 200
    expect sighting_ids(ana.get("/turtles/A1")) == [1, 2, 5]
    expect sighting_ids(ana.get("/turtles/C1")) == [3]
    expect ana.get("/turtles/D1").status() == 404

    expect restore(admin(), 4).json_at("set_aside") == "null"
    expect ana.get("/turtles/D1").body == whole.body
  })
}

test "a sighting that's set aside is kept, and sending it again doesn't bring it back" {
  with_beaches(ana => {
    for tags in ["A1", "B1"] { _ = send_report(ana, tags) }
    decided = set_aside(admin(), 1)
    expect decided.text_at("set_aside.reason") == "misread" and decided.int_at("set_aside.by") == 1
    expect send_report(ana, "A1").body == decided.body
    expect ana.get("/turtles/A1").status() == 404
    expect ana.get("/sightings?is_set_aside=true").json_at("items") == "[{decided.body}]"
    expect ana.get("/sightings?is_set_aside=false").int_at("items.0.id") == 2
  })
}

test "only a biologist sets a sighting aside or restores it, and has to say why" {
  with_beaches(ana => {
    _ = send_report(ana, "A1")
    expect set_aside(ana, 1).status() == 403
    expect admin().put("/sightings/1/set-aside", `{"reason":" "}`).status() == 400
    expect ana.get("/turtles/A1").status() == 200

    _ = set_aside(admin(), 1)
    expect restore(ana, 1).status() == 403 and ana.get("/turtles/A1").status() == 404
    expect set_aside(admin(), 2).status() == 404 and restore(admin(), 2).status() == 404
  })
}

test "the latest setting aside is the one that's shown, and restoring leaves no trace of any" {
  with_server(() => {
    expect admin().post("/beaches", tortuguero).status() == 201
    bea = add_account("bea", :biologist)
    reported = send_report(admin(), "A1", "2010-07-01")
    unchanged = restore(admin(), 1)
    expect unchanged.status() == 200 and unchanged.body == reported.body

    expect set_aside(admin(), 1).status() == 200
    again = bea.put("/sightings/1/set-aside", `{"reason":"a copy"}`)
    expect again.status() == 200 and again.json_at("corrections") == "[]"
    expect again.int_at("set_aside.by") == 2 and again.text_at("set_aside.reason") == "a copy"
    expect restore(admin(), 1).body == reported.body
  })
}

test "the database won't lose or rewrite a report, or let a volunteer set one aside" {
  with_beaches(ana => {
    _ = send_report(ana, "A1")
    before = ana.get("/turtles/A1").body
    statements: List<(Str, Sql)> = [
      (
        "is_kept",
        "with a as (delete from tag_index), b as (delete from wording_owner) delete from sighting",
      ),
      ("indexed_tag_is_kept", "delete from tag_index"),
      ("indexed_tag_is_final", "update tag_index set tag = 'B1'"),
      ("first_wording_is_kept", "delete from wording_owner"),
      ("wording_owner_is_final", "update wording_owner set is_first = false"),
      ("report_is_final", "update sighting set beach_id = 2"),
      ("report_is_final", "update sighting set nested_on = '2001-07-01'"),
      ("report_is_final", "update sighting set shell_cm = 100"),
      ("report_is_final", "update sighting set tags = array['B1']"),
      ("report_is_final", "update sighting set flippers = array['rear_left']"),
      ("report_is_final", "update sighting set reported_by = 1"),
      ("biologist_sets_aside", "{set_aside_by} 2"),
    ]
    for (rule, statement) in statements { expect (refusal_of(statement) else "").contains(rule) }

    expect ana.get("/turtles/A1").body == before
    expect refusal_of("{set_aside_by} 1") is none
    expect ana.get("/turtles/A1").status() == 404
  })
}

test "reports that race each other and a setting aside end in the same turtles" {
  with_beaches(ana => {
    _ = send_report(ana, "A1 B1")
    statuses = tasks.map_index(5, i => {
      if i == 4 { return set_aside(admin(), 1).status() }
      send_report(ana, ["A1 A2", "A2 A3", "B1 B2", "B2 B3"][i]).status()
    })

    expect statuses == [201, 201, 201, 201, 200]
    expect ana.get("/turtles/A3").json_at("tags") == `["A1","A2","A3"]`
    expect ana.get("/turtles/B3").json_at("tags") == `["B1","B2","B3"]`
  })
}
