// One turtle's history, and the list of turtles.
import ../main
import ./helpers/replies { names, sighting_ids }
import ./helpers/requests { admin, send_report, set_aside }
import ./helpers/surveys { report_misreading, with_beaches }

with main

test "a late report joins two turtles, and any of their tags then finds the whole history" {
  with_beaches(ana => {
    _ = send_report(ana, "C1 C2", "2020-07-01")
    _ = send_report(ana, "M1 M2", "1985-07-01")
    _ = send_report(ana, "Z1", "1985-07-01")
    expect ana.get("/turtles/C2").text_at("name") == "C1"

    _ = send_report(ana, "M2 C1", "2002-07-01")
    turtle = ana.get("/turtles/c-2")
    expect turtle.text_at("name") == "M1" and sighting_ids(turtle) == [2, 4, 1]
    expect turtle.json_at("tags") == `["C1","C2","M1","M2"]`
    expect ana.get("/turtles/M1").body == turtle.body
    expect sighting_ids(ana.get("/turtles/Z1")) == [3]
    expect ana.get("/turtles/Q1").status() == 404 and ana.get("/turtles/%3F").status() == 404
  })
}

test "turtles are listed by name, and a biologist can ask for the flagged ones" {
  with_beaches(ana => {
    report_misreading(ana)
    for tags in ["D1", "C1"] { _ = send_report(ana, tags) }
    flagged = admin().get("/turtles?is_flagged=true")
    expect names(flagged) == ["A1"] and flagged.int_at("items.0.sighting_count") == 4
    expect flagged.text_at("items.0.first_seen") == "2000-07-01"
    expect flagged.text_at("items.0.last_seen") == "2003-07-01"
    expect names(admin().get("/turtles?is_flagged=false")) == ["C1", "D1"]

    _ = set_aside(admin(), 4)
    first = admin().get("/turtles?limit=2")
    second = admin().get("/turtles?limit=2&after={first.text_at("next")}")
    expect names(first) == ["A1", "B1"] and names(second) == ["C1", "D1"]
    expect not second.body.contains("next")
  })
}
